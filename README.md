# privacy

A Stet package that releases noisy sums and means of survey records, within a privacy budget.
