// Source text for the tests that try every way to define a name, or only to mention it.

pub table Form | header: Str {
  keyword      | "function NAME(ARG) \{"
  exported     | "export async function NAME(ARG) \{"
  generic      | "pub(crate) fn NAME<T>(ARG: T) -> T \{"
  bare         | "NAME(ARG) \{"
  annotated    | "NAME<T>(ARG: T): number \{  // Rounds down."
  typed        | "public List<int> NAME(int ARG) throws Full \{"
  brace_below  | "NAME(ARG)\n\{"
  wrapped      | "NAME(\n  ARG,\n) \{"
  receiver     | "func (c *Cart) NAME(ARG int) (int, error) \{"
  arrow        | "const NAME = (ARG) => \{"
}

pub fn Form.define(self, name: Str, parameter: Str, body: Str) -> Text {
  "{@header.replace("NAME", name).replace("ARG", parameter)}\n  {body}\n}\n"
}

// Rows of a function's body that use a name, or a common line, without defining it for the file.
pub table Mention | rows: Str {
  call            | "  NAME(1);\n"
  returned        | "  return NAME(1);\n"
  method_call     | "  this.NAME(1);\n"
  callback        | "  NAME(1, () => \{\n    return 0;\n  });\n"
  chained         | "  NAME(1).then(() => \{\n    return 0;\n  });\n"
  trailing_block  | "  NAME(1) \{\n    return 0;\n  }\n"
  condition       | "  if (NAME(1)) \{\n    return 0;\n  } else if (NAME(1) > 9) \{\n  }\n"
  bare_condition  | "  if NAME(1) \{\n    return 0;\n  }\n"
  comment         | "  // function NAME(1) \{\n"
}

pub fn Mention.of(self, name: Str, argument: Str = "1") -> Text {
  @rows.replace("NAME(1", "{name}({argument}")
}

// Puts `margin` before each line that isn't empty.
pub fn indented(text: Str, margin: Str) -> Text {
  text.lines().map(line => if line.is_empty() { "\n" } else { "{margin}{line}\n" }).join("")
}

// The definitions as a file, at its top level or in a class.
pub fn file_of(definitions: [Text], is_in_class: Bool) -> Text {
  text = definitions.join("\n")
  if is_in_class { "class Cart \{\n{indented(text, "  ")}}\n" } else { text }
}
