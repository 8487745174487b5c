test "a format is matched whole, in any case" {
  expect covers("text/plain", "Text/PLAIN")
  expect covers("card", "card")
  expect not covers("text/plain", each("text/plainer", "text/html", "text", ""))
}

test "a wildcard covers its own family" {
  expect covers("image/*", each("image/png", "IMAGE/svg+xml; charset=utf-8"))
  expect not covers("image/*", each("imagery/png", "image", "text/image"))
  expect covers("*/*", each("image/png", "card"))
}

test "a source can't offer a wildcard" { expect not covers("image/png", each("image/*", "*/*")) }

test "parameters matter only if the target names them" {
  expect covers("text/plain", each("text/plain;charset=utf-8", "text/plain ; charset=utf-16"))
  expect covers("text/plain;charset=utf-8", "text/plain;charset=UTF-8")
  expect not covers("text/plain;charset=utf-8", each("text/plain", "text/plain;charset=utf-16"))
}
