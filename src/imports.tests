fn imported(text: Str) -> Text { own(text, "", "").map(name => name.utf8_lossy()).join(" ") }

test imported {
  "\u{feff}from m import a, b as c"               => "a c"
  "import \{ a, b as c, default as $d } from 'm'" => "a c $d"
  "from . import größe\nb = 1\nfrom m import(c)"  => "größe c"
  "from m import a; b, c = 1, 2"                  => "a"
  "from m import *\nimport a\nimport b from 'm'"  => ""
  "fromage import a\nimportant \{ a } from 'm'"   => ""
  "from m import (a,\ndef total():\n"             => ""
  "import os\n\{ a }\n"                           => ""
}

expect own("from m import a, b\n", "from m import a\n", "").keys() == ["b".bytes]

test "any bytes can follow the start of an import" (rest: List<u8>) {
  for start in ["from ", "from m import (", "import \{"] {
    text = concat([start, rest])
    expect own(text, "", "").all(name => text.contains(name))
  }
}
