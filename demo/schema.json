{
  "type": "object",
  "properties": {
    "debug": {"type": "boolean"},
    "server": {
      "type": "object",
      "properties": {"port": {"type": "integer"}, "timeout": {"type": "integer"}}
    },
    "client": {"type": "object", "properties": {"timeout": {"type": "integer"}}},
    "database": {
      "type": "object",
      "properties": {"host": {"type": "string"}, "user": {"type": "string"}}
    },
    "logging": {"type": "object", "properties": {"level": {"enum": ["info", "warn"]}}}
  }
}
