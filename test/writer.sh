# The scripts source this, to write a book that's too large to type in.

# Writes scrap.json. $1 is awk code that defines entries(), which calls the functions below and may
# change `date`. Any further arguments are awk's options.
write_entries() {
  code=$1
  shift
  awk "$@" '
  function load(grade, weight) { return sprintf("{\"grade\":\"%s\",\"weight\":%d}", grade, weight) }
  function from(supplier) { return supplier ? ",\"supplier\":\"" supplier "\"" : "" }
  function entry(kind, value) {
    printf "%s{\"number\":%d,\"date\":\"%s\",\"event\":{\"%s\":%s}}", comma, ++count, date, kind, value
    comma = ","
  }
  function margin(percent) { entry("margin", percent) }
  function price(grade, rate) { entry("price", "{\"grade\":\"" grade "\",\"price\":" rate "}") }
  function buy(input, paid, supplier) {
    entry("buy", "{\"load\":" input ",\"paid\":" paid from(supplier) "}")
  }
  function job(input, products, expense, supplier) {
    entry("sort", "{\"input\":" input ",\"products\":[" products "],\"expense\":" expense from(supplier) "}")
  }
  function mix(into, inputs, expense) {
    entry("mix", "{\"inputs\":[" inputs "],\"into\":\"" into "\",\"expense\":" expense "}")
  }
  function sell(sold, received, expense) {
    entry("sell", "{\"load\":" sold ",\"received\":" received ",\"expense\":" expense "}")
  }
  BEGIN {
    date = "2010-01-01"
    printf "{\"entries\":["
    entries()
    print "]}"
  }'"
  $code" > scrap.json
}
