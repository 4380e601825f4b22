{
  "type": "object",
  "properties": {
    "name": {"type": "string"},
    "debug": {"type": "boolean"},
    "extra": true,
    "server": {
      "type": "object",
      "properties": {
        "port": {"type": "integer", "minimum": 1, "maximum": 65535},
        "timeout": {"type": "number"},
        "tls": {
          "type": "object",
          "properties": {"cert": {"type": "string"}, "key": {"type": "string"}},
          "required": ["cert"]
        }
      }
    },
    "database": {
      "type": "object",
      "properties": {
        "host": {"type": "string"},
        "port": {"type": "integer"},
        "user": {"type": "string"},
        "pool": {"type": "object", "properties": {"max_size": {"type": "integer"}}}
      }
    },
    "cache": {
      "type": "object",
      "properties": {
        "host": {"type": "string"},
        "port": {"type": "integer"},
        "timeout": {"type": "string"}
      }
    },
    "routes": {
      "type": "array",
      "items": {
        "type": "object",
        "properties": {"path": {"type": "string"}, "method": {"enum": ["GET", "POST"]}}
      }
    },
    "workers": {
      "type": "object",
      "additionalProperties": {
        "type": "object",
        "properties": {"command": {"type": "string"}, "count": {"type": "integer"}}
      }
    },
    "labels": {"type": "object", "additionalProperties": {"type": "string"}}
  }
}
