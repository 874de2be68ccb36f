// The mappings that the scenes post. They're written here as JSON, and not by the server's own
// types, so that a test would notice if the server changed how a mapping is spelled.
import json
import ./mappings { Mapping }

// By default, it's for messages such as {"id":"c1","at":60,"email":"a@example.com","plan":"pro"}.
// Each of `links` is JSON. Nothing is checked, so that a test can send a mistake.
pub data TestMapping {
  id_path: Text = "/id",
  namespace: Text? = none,
  time_path: Text = "/at",
  not_after: Text? = none,
  sequence_paths: List<Text>? = none,
  links: List<Text> = [],
  fields: List<TestField> = [field("plan"), field("email")],
}

pub data TestField { name: Text, paths: List<Text>, kind: Text = "text", required: Bool = false }

// A field that's read from the part that has its name.
pub fn field(name: Str, kind: Str = "text") -> TestField {
  TestField { name, paths: ["/{name}"], kind }
}

// The default mapping, with the email read from somewhere else.
pub fn email_at(path: Str) -> TestMapping {
  TestMapping { fields: [field("plan"), TestField { name: "email", paths: [path] }] }
}

// For messages such as {"id":"c1","t":60,"email":"a@example.com","status":"open"}.
pub fn status_mapping(namespace: Str?) -> TestMapping {
  TestMapping {
    namespace,
    time_path: "/t",
    links: [`{"paths":["/email"],"namespace":"email"}`],
    fields: [field("status")],
  }
}

pub fn TestMapping.numbered(self) -> TestMapping {
  TestMapping { ..self, sequence_paths: ["/seq"] }
}

// It leaves out each optional part that isn't used, so the earlier releases' types can read it too.
pub TestMapping is Shown {
  fn text(self) -> Text {
    var customer = reads([@id_path]), event_time = reads([@time_path]), fields = json.object()
    if @namespace is some(name) { customer = customer.put("namespace", name) }
    if @not_after is some(limit) { event_time = event_time.put("not_after", limit) }
    for it in @fields {
      var rule = reads(it.paths).put("type", it.kind)
      if it.required { rule = rule.put("required", true) }
      fields = fields.object(it.name, rule)
    }

    var mapping = json
      .object()
      .object("customer", customer)
      .object("event_time", event_time.put("format", "unix_seconds"))
    if @sequence_paths is some(paths) { mapping = mapping.object("sequence", reads(paths)) }
    if not @links.is_empty() { mapping = mapping.raw_list("links", @links) }
    mapping.object("fields", fields).finish()
  }
}

// For a test that saves it straight into a State.
pub fn TestMapping.parsed(self) -> Mapping { json.decode<Mapping>(@text()) }

fn reads(paths: List<Text>) -> json.Writer { json.object().put("paths", paths) }
