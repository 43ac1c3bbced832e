#!/bin/sh
# Writes a limit in each place that it can go, in many spellings, and checks that each one is obeyed
# or refused. It also checks that the conditions which aren't limits are still ignored.
set -e

. test/support/program.sh

cat >src/main.stet <<'END'
import health/privacy { Record }

type Usd = Decimal(2)

// Says what became of a condition on pay, which would otherwise run from -100 to 100.
fn outcome<R: Record>(condition: Str) -> Text {
  fields = R.fields() catch refused {
    is_helpful = refused.message.contains(".pay ") and refused.message.contains("`{condition}`")
    return if is_helpful { "refused" } else { refused.message }
  }

  bounds = fields[0].bounds
  (low, high) = (bounds.grid.to_number(F64(bounds.low)), bounds.grid.to_number(F64(bounds.high)))
  if low == -100.0 and high == 100.0 { return "ignored" }
  if 39.0 <= min(-low, high) <= 40.0 { "obeyed" } else { "from {low} to {high}" }
}

fn check<R: Record>(allowed: Str, label: Str, condition: Str) -> Int {
  found = outcome<R>(condition)
  if allowed.split(' ').has(found) { return 0 }
  Console.print("{label}, where {condition}: {found}")
  1
}
END

for number in Int F64 Usd; do
  cat >>src/main.stet <<END
type Wide$number = $number where -100 <= it <= 100
fn forty_$number() -> $number { 40 }
const typed_$number: $number = 40
const converted_$number = $number(40)
const renamed_$number = typed_$number
const called_$number = forty_$number()
END
done

count=0

# Takes the outcomes that are allowed, a type of number, some places, and a condition. In that, PAY
# is the field that's checked, and OTHER. comes before the name of any other field.
try() {
  for place in $3; do
    count=$((count + 1))
    case $place in
      record) names='s/PAY/pay/g; s/OTHER\.//g' ;;
      self) names='s/PAY/@pay/g; s/OTHER\./self./g' ;;
      narrowed | twice) names='s/PAY/it.pay/g; s/OTHER\./it./g' ;;
      *) names='s/PAY/it/g' ;;
    esac
    condition=$(printf '%s\n' "$4" | sed "$names")
    rest="size: Wide$2, name: Text, smokes: Bool"
    case $place in
      field) printf '%s\n' "data R$count { pay: Wide$2 where $condition }" ;;
      type) printf '%s\n' "type T$count = Wide$2 where $condition" "data R$count { pay: T$count }" ;;
      inner) printf '%s\n' "type T$count = Wide$2 where $condition" \
        "type U$count = T$count where it != 7" "data R$count { pay: Box<U$count>? }" ;;
      record | self) printf '%s\n' "data R$count { pay: Wide$2, $rest } where $condition" ;;
      narrowed) printf '%s\n' "data T$count { pay: Wide$2, $rest }" \
        "type R$count = T$count where $condition" ;;
      twice) printf '%s\n' "data T$count { pay: Wide$2, $rest }" \
        "type U$count = T$count where $condition" "type R$count = U$count where it.smokes" ;;
    esac >>src/main.stet
    printf '  wrong += check<R%s>("%s", "%s %s", ``%s``)\n' \
      "$count" "$1" "$2" "$place" "$condition" >>checks
  done
}

records='record self narrowed twice'
everywhere="field type inner $records"
either='obeyed refused'

for number in Int F64 Usd; do
  for limit in 40 "typed_$number"; do
    try obeyed $number 'field type inner record self' "PAY <= $limit"
  done

  for limit in "$number(40)" "converted_$number" "renamed_$number" "called_$number" \
    "forty_$number()" "typed_$number + 0" "min(typed_$number, 50)"; do
    try "$either" $number 'field record narrowed' "PAY <= $limit"
  done

  try "$either" $number "$everywhere" "-typed_$number <= PAY <= typed_$number"
done

for limit in 'PAY <= 40' 'PAY < called_Int' 'called_Int > (PAY)' 'PAY >= -called_Int'; do
  for joined in "$limit" "PAY != 9 and $limit" "(PAY != 8 and ($limit)) and PAY != 9"; do
    try "$either" Int "$everywhere" "$joined"
  done
done

while read -r joined; do
  try "$either" Int "$records" "$joined"
done <<'END'
PAY <= 40 and OTHER.size <= 20
OTHER.size <= PAY <= 40
-40 <= PAY <= OTHER.size
PAY <= OTHER.size and PAY <= 40
OTHER.smokes and 40 >= PAY
not OTHER.smokes and PAY <= 40
(OTHER.smokes or OTHER.size == 0) and PAY <= 40
PAY <= 40 and if OTHER.smokes or OTHER.size > 0 { true } else { false }
OTHER.name != "(" and PAY <= 40 and OTHER.name != ")"
OTHER.name.has('"') and PAY <= 40 and OTHER.name != "\" or "
OTHER.name != "{"(".size}" and PAY <= 40
OTHER.name != `\` and PAY <= 40
PAY <= "size".size * 10
PAY <= [0; 40].size
PAY <= Int(40).clamp(low: 0, high: 50)
END

for one_value in 'PAY != 9' '-9 != PAY' 'PAY != called_Int' 'not (PAY == 9)' 'PAY is not 9' \
  'PAY != 8 and PAY != 9'; do
  try ignored Int "$everywhere" "$one_value"
done

while read -r other; do
  try ignored Int "$records" "$other"
done <<'END'
PAY <= OTHER.size
OTHER.size > PAY
PAY == OTHER.size
PAY <= OTHER.size and PAY != 9
OTHER.name.size <= called_Int
OTHER.name != "pay <= 40" and OTHER.smokes
OTHER.name.size <= 9 and (PAY) < (OTHER.size)
END

{
  printf 'fn main() -> u8 {\n  var wrong = 0\n'
  cat checks
  printf '  Console.print("{wrong} of %s conditions went wrong")\n' "$count"
  printf '  if wrong == 0 { 0 } else { 1 }\n}\n'
} >>src/main.stet

stet build src/main.stet --dev -o limits >/dev/null
./limits
