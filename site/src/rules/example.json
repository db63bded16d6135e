{
  "terms": {"service": "Larkspur Payments API", "target": 99.9, "notice": 72, "currency": "USD"},
  "month": "2026-12",
  "is_example": true,
  "regions": [
    {"id": 1, "name": "US East"},
    {"id": 2, "name": "Europe"},
    {"id": 3, "name": "Asia Pacific"}
  ],
  "outages": [
    {
      "id": 1,
      "title": "Expired TLS certificate",
      "span": {"from": "2026-11-30T23:48", "to": "2026-12-01T00:09"},
      "regions": [3],
      "share": 100
    },
    {
      "id": 2,
      "title": "Bad deploy of checkout",
      "span": {"from": "2026-12-03T14:02", "to": "2026-12-03T14:47"},
      "regions": [1, 2],
      "share": 20
    },
    {
      "id": 3,
      "title": "Database failover",
      "span": {"from": "2026-12-03T14:20", "to": "2026-12-03T14:38"},
      "regions": [1],
      "share": 100
    },
    {
      "id": 4,
      "title": "Retry storm",
      "span": {"from": "2026-12-03T14:31", "to": "2026-12-03T15:06"},
      "regions": [1],
      "share": 60
    },
    {
      "id": 5,
      "title": "Kernel patching",
      "span": {"from": "2026-12-08T18:00", "to": "2026-12-08T18:40"},
      "regions": [3],
      "share": 50,
      "announcement": {"window": {"from": "2026-12-08T18:00", "to": "2026-12-08T19:00"}, "sent": "2026-12-01T10:00"}
    },
    {
      "id": 6,
      "title": "Database upgrade",
      "span": {"from": "2026-12-10T02:00", "to": "2026-12-10T03:14"},
      "regions": [2],
      "share": 100,
      "announcement": {"window": {"from": "2026-12-10T02:00", "to": "2026-12-10T03:00"}, "sent": "2026-12-02T09:00"}
    },
    {
      "id": 7,
      "title": "Cold caches",
      "span": {"from": "2026-12-10T03:05", "to": "2026-12-10T03:35"},
      "regions": [2],
      "share": 30
    },
    {
      "id": 8,
      "title": "DNS provider outage",
      "span": {"from": "2026-12-15T09:12", "to": "2026-12-15T09:36"},
      "regions": [1, 2, 3],
      "share": 35
    },
    {
      "id": 9,
      "title": "Load balancer swap",
      "span": {"from": "2026-12-18T05:00", "to": "2026-12-18T05:25"},
      "regions": [1],
      "share": 80,
      "announcement": {"window": {"from": "2026-12-18T05:00", "to": "2026-12-18T05:30"}, "sent": "2026-12-17T09:00"}
    },
    {
      "id": 10,
      "title": "Undersea cable fault",
      "span": {"from": "2026-12-22T11:40", "to": "2026-12-22T13:10"},
      "regions": [3],
      "share": 2.5
    },
    {
      "id": 11,
      "title": "Queue backlog",
      "span": {"from": "2026-12-27T19:30", "to": "2026-12-27T19:52"},
      "regions": [1, 2],
      "share": 25
    },
    {
      "id": 12,
      "title": "Rate limiter misfire",
      "span": {"from": "2026-12-27T19:44", "to": "2026-12-27T19:50"},
      "regions": [2],
      "share": 15
    }
  ],
  "plans": [
    {
      "id": 1,
      "name": "Standard",
      "levels": [{"below": 99.9, "credit": 10}, {"below": 99.5, "credit": 25}, {"below": 99, "credit": 50}]
    },
    {
      "id": 2,
      "name": "Enterprise",
      "levels": [{"below": 99.95, "credit": 10}, {"below": 99.9, "credit": 25}, {"below": 99.8, "credit": 50}]
    }
  ],
  "customers": [
    {"id": 1, "name": "Halcyon Bank", "plan": 2, "fee": 18000, "regions": [1, 2]},
    {"id": 2, "name": "Kite & Anchor", "plan": 1, "fee": 2400, "regions": [1]},
    {"id": 3, "name": "Maison Verte", "plan": 1, "fee": 1250, "regions": [2]},
    {"id": 4, "name": "Nordlicht Energie", "plan": 2, "fee": 9500, "regions": [2]},
    {"id": 5, "name": "Sakura Logistics", "plan": 2, "fee": 7200, "regions": [3]},
    {"id": 6, "name": "Tidewater Games", "plan": 1, "fee": 849.99, "regions": [3, 1]}
  ]
}
