{
  "name": "Around the World in a Fortnight",
  "starts_at": "START",
  "days": 20,
  "speed": 86400,
  "purse": 1800,
  "route": ["London", "Istanbul", "Mumbai", "Yokohama", "San Francisco", "London"],
  "skip_penalty_minutes": 1440,
  "delays": {"percent": 60, "max_minutes": 180, "max_notice_minutes": 60},
  "cities": [
    {"name": "London", "zone": "Europe/London", "transfer_minutes": 30},
    {"name": "Paris", "zone": "Europe/Paris", "transfer_minutes": 45},
    {"name": "Istanbul", "zone": "Europe/Istanbul", "transfer_minutes": 60},
    {"name": "Mumbai", "zone": "Asia/Kolkata", "transfer_minutes": 60},
    {"name": "Singapore", "zone": "Asia/Singapore", "transfer_minutes": 40},
    {"name": "Yokohama", "zone": "Asia/Tokyo", "transfer_minutes": 30},
    {"name": "San Francisco", "zone": "America/Los_Angeles", "transfer_minutes": 60},
    {"name": "New York", "zone": "America/New_York", "transfer_minutes": 90}
  ],
  "services": [
    {"name": "Channel Mole", "kind": "train", "from": "London", "to": "Paris", "departs": "09:00", "arrives": "13:00", "arrival_day": 0, "days": ["mon", "tue", "wed", "thu", "fri", "sat", "sun"], "fare": 40},
    {"name": "Baklava Express", "kind": "train", "from": "Paris", "to": "Istanbul", "departs": "15:00", "arrives": "18:00", "arrival_day": 1, "days": ["mon", "tue", "wed", "thu", "fri", "sat", "sun"], "fare": 120},
    {"name": "Monsoon Mail", "kind": "train", "from": "Istanbul", "to": "Mumbai", "departs": "19:00", "arrives": "08:00", "arrival_day": 2, "days": ["mon", "tue", "wed", "thu", "fri", "sat", "sun"], "fare": 150},
    {"name": "Maharaja's Bullet", "kind": "train", "from": "Istanbul", "to": "Mumbai", "departs": "23:30", "arrives": "06:00", "arrival_day": 2, "days": ["mon", "tue", "wed", "thu", "fri", "sat", "sun"], "fare": 380},
    {"name": "Silk Road Sleeper", "kind": "train", "from": "Istanbul", "to": "Yokohama", "departs": "23:45", "arrives": "09:00", "arrival_day": 4, "days": ["mon", "tue", "wed", "thu", "fri", "sat", "sun"], "fare": 600},
    {"name": "Pepper Packet", "kind": "ferry", "from": "Mumbai", "to": "Singapore", "departs": "09:30", "arrives": "20:00", "arrival_day": 1, "days": ["mon", "tue", "wed", "thu", "fri", "sat", "sun"], "fare": 110},
    {"name": "Flying Fish", "kind": "ferry", "from": "Mumbai", "to": "Yokohama", "departs": "14:00", "arrives": "07:00", "arrival_day": 3, "days": ["mon", "wed", "fri"], "fare": 420},
    {"name": "Typhoon Dodger", "kind": "ferry", "from": "Singapore", "to": "Yokohama", "departs": "22:30", "arrives": "10:00", "arrival_day": 2, "days": ["mon", "tue", "wed", "thu", "fri", "sat", "sun"], "fare": 130},
    {"name": "Yesterday Ferry", "kind": "ferry", "from": "Yokohama", "to": "San Francisco", "departs": "12:00", "arrives": "07:00", "arrival_day": 2, "days": ["mon", "tue", "wed", "thu", "fri", "sat", "sun"], "fare": 260},
    {"name": "Prairie Comet", "kind": "train", "from": "San Francisco", "to": "New York", "departs": "10:00", "arrives": "19:00", "arrival_day": 1, "days": ["mon", "tue", "wed", "thu", "fri", "sat", "sun"], "fare": 170},
    {"name": "Atlantic Plodder", "kind": "ferry", "from": "New York", "to": "London", "departs": "21:30", "arrives": "18:00", "arrival_day": 3, "days": ["mon", "tue", "wed", "thu", "fri", "sat", "sun"], "fare": 200},
    {"name": "Blue Riband", "kind": "ferry", "from": "New York", "to": "London", "departs": "23:55", "arrives": "20:00", "arrival_day": 2, "days": ["tue", "thu", "sat"], "fare": 450}
  ]
}
