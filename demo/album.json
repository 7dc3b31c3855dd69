{
  "title": "Harbor Lights Out",
  "songs": [
    {
      "title": "Slack Water",
      "audio": "harbor/01.wav",
      "duration_ms": 110000,
      "lines": [
        "You wrote your number on a sail",
        "The gulls were counting all the boats that never came",
        "I left my coat on the ferry rail",
        "And the rain rubbed out your name",
        "Hold on, hold on",
        "The tide is turning",
        "Hold on, hold on",
        "There's a lamp still burning",
        "The café's shut, the chairs are stacked",
        "I left my coat on the back of a chair in your mother's hall",
        "The timetable is cracked",
        "And nobody will call",
        "Hold on, hold on",
        "The tide is turning",
        "Hold on, hold on",
        "There's a lamp still burning",
        "So tie me up at the outer wall",
        "Slack water, after all"
      ]
    },
    {
      "title": "Foghorn",
      "audio": "harbor/02.wav",
      "duration_ms": 80000,
      "lines": [
        "One long note across the bay",
        "Two for the ones who stayed",
        "Three for the price of a working day",
        "Four for the mess we made",
        "[Whistling]",
        "Sing it low",
        "Let the whole coast know",
        "Morning comes up gray and slow",
        "Sing it low",
        "Let the whole coast know"
      ]
    }
  ]
}
