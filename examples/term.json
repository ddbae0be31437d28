{
  "days": 75,
  "drives": {"count": 4, "size": "16GB"},
  "school_crashes": [{"from": 22, "to": 23}],
  "courses": [
    {"name": "geography", "units": [
      {"name": "rivers", "starts": 8, "lessons": [
        {"name": "maps", "size": "300MB"},
        {"name": "flood film", "size": "2GB"}
      ]},
      {"name": "deserts", "starts": 29, "lessons": [
        {"name": "dunes", "size": "900MB"},
        {"name": "field trip", "size": "6GB", "revised": [{"day": 20, "size": "500MB"}]}
      ]},
      {"name": "coasts", "starts": 57, "lessons": [{"name": "reef dive", "size": "7GB"}]}
    ]},
    {"name": "music", "units": [
      {"name": "rhythm", "starts": 43, "lessons": [
        {"name": "drumming", "size": "4GB", "published": 10}
      ]}
    ]}
  ],
  "families": [
    {
      "name": "Nguyen",
      "courses": ["geography"],
      "link": {"per_day": "150MB", "cap": "3GB", "loss_percent": 2},
      "mail": {"days": 9, "lost": [1]}
    },
    {
      "name": "Okafor",
      "courses": ["geography", "music"],
      "link": {"per_day": "400MB", "cap": "5GB", "outages": [{"from": 30, "to": 33}]},
      "mail": {"days": 12, "delayed": [{"parcel": 1, "days": 25}]},
      "crashes": [{"from": 37, "to": 39}]
    },
    {"name": "Walker", "courses": ["music"], "mail": {"days": 14, "extra_days": 3}}
  ]
}
