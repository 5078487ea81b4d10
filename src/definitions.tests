// Returns what the text defines, with `()` after a function and `{}` after a class.
fn defined(text: Str) -> Text {
  of_lines(lines.split(text))
    .filter_map(line => {
      definition = try line
      owner = definition.owner.utf8_lossy()
      suffix = match definition.name.kind {
        :function => "()"
        :class => "\{}"
        :value => ""
      }

      "{owner}{if owner.is_empty() { "" } else { "/" }}{definition.name.text.utf8_lossy()}{suffix}"
    })
    .join(" ")
}

test defined {
  "\u{feff}def total(cart):\r\n  x = 1"                         => "total()"
  "class Cart(Base):\n  TAX: int = 5\n# note\n  def add(self):" => "Cart\{} Cart/TAX Cart/add()"
  "class Cart\n\{\n  int Total();\n}"                           => "Cart\{} Cart/Total"
  "synchronized int total() \{\n}\nsynchronized(this) \{\n}"    => "total()"
  "make = () => (\{\n  total() \{"                              => "make() make/total()"
  "type Cart struct \{"                                         => "Cart\{}"
  "struct Cart *make(void) \{"                                  => "make()"
  "int Cart::total() const \{"                                  => "Cart::total()"
  "func (c *Cart[T]) Total() *Sum \{"                           => "Cart/Total()"
  "static async *größe (p) \{ return p; }"                      => "größe()"
  "match(text) \{\n}\ndelete(id) \{\n}\n#hide(id) \{\n}"        => "match() delete() #hide()"
  "double = x => 2 * x\nall = xs.map(x => 2 * x)"               => "double() all"
  "if (a) \{\n} else if (b) \{\n}\nwhile(c) \{\n}\nmatch (d) \{\n}" => ""
  "total(10);\nreturn total(10);\ncart.each(10) \{\n}\ntotal(\{\n});" => ""
  "func(x int) error \{\n}\nfunction (x) \{\n}\n@Test(1) \{\n}" => ""
  "a == b\nif c = d\ne += 1\nf(g = 1)"                          => ""
  "/*\ntotal() \{\n*/\n# total() \{\n// total() \{\nThe function total adds up." => ""
}

test "any bytes can be read" (text: List<u8>) {
  expect of_lines(lines.split(text)).size == lines.split(text).size
}
