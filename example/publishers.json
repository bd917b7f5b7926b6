{
  "placements": [
    {"publisher": "Daily Post", "name": "Sidebar", "width": 300, "height": 250,
     "max_bytes": 150000, "max_requests": 10, "allowed_hosts": ["*.cdn.example"]},
    {"publisher": "Daily Post", "name": "Masthead", "width": 728, "height": 90,
     "max_bytes": 150000},
    {"publisher": "Lite News", "name": "In article", "width": 300, "height": 250,
     "densities": [1, 2], "max_bytes": 900, "forbids": ["script", "frame"]}
  ]
}
