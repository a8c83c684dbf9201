# The scripts beside this one source it, to write their large voyages. It isn't a test itself.

# Runs some awk that calls the functions below, and prints that voyage as JSON. The vessel belongs
# to the party "line". Consignment i is "box i", and party i is "owner i". A loss belongs to the
# latest incident. Amounts are printed as they're given, so pass one that has cents as a string.
write_voyage() {
  awk '
    function quoted(text) { return "\"" text "\"" }
    function field(name, json) { return quoted(name) ": " json }
    function text_field(name, text) { return field(name, quoted(text)) }
    function add(list, json) { items[list, sizes[list]++] = json }
    function add_object(list, fields) { add(list, "{" fields "}") }
    function on_box(i) { return text_field("property", "box " i) }
    function ruling(lost, allowed) { return field("amount", lost) ", " field("allowed", allowed) }

    function port(name) { add("ports", quoted(name)) }
    function party(name) { add("parties", quoted(name)) }
    function owners(count,  i) { for (i = 0; i < count; i++) party("owner " i) }
    function vessel(value) { vessel_value = value }
    function exempt_below(value) { threshold = value }

    function box(i, owner, value, unloaded_at) {
      add_object("cargo", text_field("name", "box " i) ", " text_field("owner", "owner " owner) \
        ", " field("value", value) ", " text_field("unloaded_at", unloaded_at))
    }

    function cover(i, insurer, insured_for, claim_paid) {
      add_object("insurance", on_box(i) ", " text_field("insurer", insurer) ", " \
        field("insured_for", insured_for) ", " field("claim_paid", claim_paid))
    }

    function incident(name, after) {
      headings[++incidents] = text_field("name", name) ", " text_field("after", after)
    }

    function sacrifice(i, amount, allowed) {
      add_object("sacrifices" incidents, on_box(i) ", " ruling(amount, allowed))
    }

    function expense(name, amount, allowed) {
      add_object("expenses" incidents, text_field("name", name) ", " text_field("paid_by", "line") \
        ", " ruling(amount, allowed))
    }

    # An incident of its own, which has one accident.
    function report(i, after, amount) {
      incident("report " i, after)
      add_object("accidents" incidents, on_box(i) ", " field("amount", amount))
    }

    function print_list(name, list,  i) {
      if (!(list in sizes)) return
      printf ", %s: [", quoted(name)
      for (i = 0; i < sizes[list]; i++) print (i ? "," : "") items[list, i]
      printf "]"
    }

    function print_voyage(  k) {
      printf "{\"name\": \"large\", \"currency\": \"USD\", "
      printf "\"vessel\": {\"name\": \"ship\", \"owner\": \"line\", \"value\": %s}", vessel_value
      if (threshold) printf ", %s", field("exempt_below", threshold)
      print_list("ports", "ports")
      print_list("parties", "parties")
      print_list("cargo", "cargo")
      print_list("insurance", "insurance")
      printf ", \"incidents\": ["
      for (k = 1; k <= incidents; k++) {
        printf "%s{%s", (k > 1 ? "," : ""), headings[k]
        print_list("sacrifices", "sacrifices" k)
        print_list("expenses", "expenses" k)
        print_list("accidents", "accidents" k)
        printf "}"
      }
      print "]}"
    }

    BEGIN { party("line") }
    BEGIN {'"$1"'}
    BEGIN { print_voyage() }
  '
}
