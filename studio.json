{
  "on_air": [0],
  "people": [
    { "id": 0, "name": "air", "role": "broadcast" },
    { "id": 1, "name": "ann", "role": "host" },
    { "id": 2, "name": "bob", "role": "host" },
    { "id": 3, "name": "gus", "role": "guest", "talk": [2], "listen": [0, 2] },
    { "id": 4, "name": "pat", "role": "producer" }
  ]
}
