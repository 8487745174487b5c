test "a format is matched whole, in any case" {
  expect covers("text/plain", "Text/PLAIN")
  expect covers("card", "card")
  expect not covers("text/plain", each("text/plainer", "text/html", "text", ""))
}

test "a wildcard covers its own family" {
  expect covers("image/*", each("image/png", "IMAGE/svg+xml; charset=utf-8"))
  expect not covers("image/*", each("imagery/png", "image", "text/image"))
  expect covers("*/*", each("image/png", "card"))
}

test "a source can't offer a wildcard" { expect not covers("image/png", each("image/*", "*/*")) }

test "parameters matter only if the target names them" {
  expect covers("text/plain", each("text/plain;charset=utf-8", "text/plain ; charset=utf-16"))
  expect covers("text/plain;charset=utf-8", "text/plain;charset=UTF-8")
  expect not covers("text/plain;charset=utf-8", each("text/plain", "text/plain;charset=utf-16"))
}

test "names that only begin or end alike don't match" {
  names = ["x", "xy", "yx"]
  kind = each(names)
  subtype = each(names)
  format = "{kind}/{subtype}{each("", ";a=x/x", " ; a=1;b=2")}"
  expect covers("X/x", format) == (kind == "x" and subtype == "x")
  expect covers("xy/XY", format) == (kind == "xy" and subtype == "xy")
  expect covers("X/*", format) == (kind == "x")
  expect not covers(each("", "*", "x", "x/", "x*", "x/x*", "*/x"), format)
}

test "a slash in a parameter doesn't put a format in a family" {
  expect not covers(each("card/*", "card;from=a/*"), "card;from=a/b")
}

fn without_spacing(name: Str) -> Text {
  var left: Text = name
  for _ in 0..name.size {
    for spaced in [" ;", "\t;", "; ", ";\t"] { left = left.replace(spaced, ";") }
  }

  left
}

test "of all short names with parameters, just those match that differ by spacing at a semicolon" {
  var names: List<Text> = [""]
  for _ in 0..4 {
    names = [""] + names.flat_map(name => ["a", ";", " ", "\t", "\n"].map(end => name + end))
  }

  tight = names.map(name => without_spacing(name))
  for i, pattern in names {
    if not pattern.has(';') { continue }
    for j, format in names {
      expect (pattern, format, covers(pattern, format)) == (pattern, format, tight[i] == tight[j])
    }
  }
}
