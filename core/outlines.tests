import ./samples { app_schema, tree }

fn unknown_keys(source: Str) -> Text {
  document = tree(source)
  outline = Outline(app_schema(), document)
  outline.strays.map(stray => "{outline.stray_location(stray)}").join(" ")
}

test unknown_keys {
  `{"name":"a","server":{"port":1}}`          => ""
  `{"a":1,"server":{"b":1,"tls":{"c":1}},"d":1}` => "a server.b server.tls.c d"
  `{"routes":[{"a":1},{"path":"/"},{"b":1}]}` => "routes[0].a routes[2].b"
  `{"workers":{"any":{"a":1}},"labels":{"any":"x"}}` => "workers.any.a"
  `{"a":{"b":1}}`                             => "a"
  `{"name":{"a":1},"server":[{"a":1}],"routes":{"a":1}}` => ""
  `{"extra":{"a":{"b":1}}}`                   => ""
  `1`                                         => ""
}
