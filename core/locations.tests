import ./samples { tree }

const port = Location { steps: [:key("servers"), :index(1), :key("port")] }

expect "{port}" == "servers[1].port"
expect port.pointer() == "/servers/1/port"
expect "{port.parent()}" == "servers[1]"
expect "{Location {}}" == "the top level"

test "a key that looks like something else is escaped" {
  odd = Location {}.member("a.b").member("").member("~/\n")
  expect "{odd}" == `"a.b".""."~/\n"`
  expect odd.pointer() == "/a.b//~0~1\n"
}

test "a null is a value, and an index isn't a key" {
  expect port.value_in(tree(`{"servers": [{}, {"port": null}]}`)) is some(:null)
  expect port.value_in(tree(`{"servers": [{"port": 1}]}`)) is none
  expect port.value_in(tree(`{"servers": {"1": {"port": 1}}}`)) is none
}
