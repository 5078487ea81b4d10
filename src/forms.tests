// Source text for the tests that try every way to define a name, or only to mention it.

pub table Form | header: Str {
  keyword      | "function NAME(ARG) \{"
  exported     | "export async function NAME(ARG) \{"
  generic      | "pub(crate) fn NAME<T>(ARG: T) -> T \{"
  bare         | "NAME(ARG) \{"
  annotated    | "NAME<T>(ARG: T): number \{  // Rounds down."
  typed        | "public List<int> NAME(int ARG) throws Full \{"
  brace_below  | "NAME(ARG)\n\{"
  wrapped      | "NAME(\n  ARG,\n) \{"
  receiver     | "func (c *Cart) NAME(ARG int) (int, error) \{"
  arrow        | "const NAME = (ARG) => \{"
}

pub fn Form.define(self, name: Str, parameter: Str, body: Str) -> Text {
  "{@header.replace("NAME", name).replace("ARG", parameter)}\n  {body}\n}\n"
}

// Rows of a function's body that use a name, or a common line, without defining it for the file.
pub table Mention | rows: Str {
  call            | "  NAME(1);\n"
  returned        | "  return NAME(1);\n"
  method_call     | "  this.NAME(1);\n"
  callback        | "  NAME(1, () => \{\n    return 0;\n  });\n"
  chained         | "  NAME(1).then(() => \{\n    return 0;\n  });\n"
  trailing_block  | "  NAME(1) \{\n    return 0;\n  }\n"
  condition       | "  if (NAME(1)) \{\n    return 0;\n  } else if (NAME(1) > 9) \{\n  }\n"
  bare_condition  | "  if NAME(1) \{\n    return 0;\n  }\n"
  comment         | "  // function NAME(1) \{\n"
}

pub fn Mention.of(self, name: Str, argument: Str = "1") -> Text {
  @rows.replace("NAME(1", "{name}({argument}")
}

// Puts `margin` before each line that isn't empty.
pub fn indented(text: Str, margin: Str) -> Text {
  text.lines().map(line => if line.is_empty() { "\n" } else { "{margin}{line}\n" }).join("")
}

// The definitions as a file, at its top level or in a class.
pub fn file_of(definitions: [Text], is_in_class: Bool) -> Text {
  text = definitions.join("\n")
  if is_in_class { "class Cart \{\n{indented(text, "  ")}}\n" } else { text }
}

// Lines that name something in an import, and whether that gives the name to the whole file.
pub table Import | rows: Str                                     | binds: Bool {
  plain          | "from m import NAME\n"                        | true
  listed         | "from .a.b import x, NAME, y as z  # Mine.\n" | true
  aliased        | "from m import x as NAME\r\n"                 | true
  bracketed      | "from m import (\n    x,  # (1), 2\n\n    NAME,\n)\n" | true
  continued      | "from m import x, \\\n    NAME\n"             | true
  braced         | "import \{ x, NAME } from 'm';\n"             | true
  tight          | "import\{x as NAME}from\"m\"\n"               | true
  wrapped        | "import \{\n  x, // }\n  /* a, */ NAME,\n}\n  from './m';\n" | true
  after_default  | "import x, \{ type NAME } from 'm';\n"        | true
  renamed        | "from m import NAME as x\n"                   | false
  renamed_braced | "import \{ NAME as x } from 'm';\n"           | false
  star           | "from NAME import *\n"                        | false
  star_braced    | "import * as x from 'NAME';\n"                | false
  in_comment     | "from m import x  # , NAME\n# from m import NAME\n" | false
  in_string      | "'''\nfrom m import NAME\n'''\n"              | false
  in_function    | "def helper():\n    from m import NAME\n"     | false
  passed_on      | "export \{ NAME } from 'm';\n"                | false
  longer         | "from m import NAME_rate\n"                   | false
}

pub fn Import.of(self, name: Str) -> Text { @rows.replace("NAME", name) }
