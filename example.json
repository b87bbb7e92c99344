{
  "bytes_per_second": 100000,
  "teams": [
    {"name": "payments", "weight": 3, "services": ["checkout", "billing"]},
    {"name": "discovery", "weight": 1, "services": ["search"]}
  ]
}
