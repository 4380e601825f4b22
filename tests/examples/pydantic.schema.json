{
  "$defs": {
    "Db": {
      "properties": {
        "host": {
          "title": "Host",
          "type": "string"
        },
        "port": {
          "default": 5432,
          "exclusiveMinimum": 0,
          "title": "Port",
          "type": "integer"
        }
      },
      "required": [
        "host"
      ],
      "title": "Db",
      "type": "object"
    },
    "Job": {
      "properties": {
        "mode": {
          "enum": [
            "fast",
            "safe"
          ],
          "title": "Mode",
          "type": "string"
        }
      },
      "required": [
        "mode"
      ],
      "title": "Job",
      "type": "object"
    }
  },
  "properties": {
    "db": {
      "anyOf": [
        {
          "$ref": "#/$defs/Db"
        },
        {
          "type": "null"
        }
      ],
      "default": null
    },
    "jobs": {
      "additionalProperties": {
        "$ref": "#/$defs/Job"
      },
      "default": {},
      "title": "Jobs",
      "type": "object"
    }
  },
  "title": "Settings",
  "type": "object"
}
