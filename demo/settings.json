{
  "server": {"prot": 8080, "debug": true},
  "host": "db.internal",
  "user": "app",
  "timeout": 30,
  "logging": {"levle": "loud"}
}
