// What several modules' tests share.
import ./plan { Plan }

pub const plan_text = """
  apprentice Anna: 5.10.2026 to 31.7.2029
  closed: 24.12.2026 to 1.1.2027
  skill Joints, 10 h: zinken, gezinkt, zapfen
  skill Surfaces, 20 h: lack, geschliffen, "öl"
  skill Fitting, 5 h: montier
  school: berufsschule
  leave: urlaub, "krank"
  """

pub fn sample_plan() -> Plan {
  plan.parse(plan_text) catch _ { panic("the sample plan is valid") }
}

// Wraps XML in a flat OpenDocument file.
pub fn fodt(body: Str, page: Str = "") -> Text {
  var namespaces = ""
  for name in ["office", "style", "table", "text", "drawing"] {
    namespaces.add(" xmlns:{name}='urn:oasis:names:tc:opendocument:xmlns:{name}:1.0'")
  }

  """
    <?xml version="1.0" encoding="UTF-8"?>
    <office:document{namespaces}>
    <office:master-styles><style:master-page>{page}</style:master-page></office:master-styles>
    <office:body><office:text>{body}</office:text></office:body>
    </office:document>
    """
}
