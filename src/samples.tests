// Questionnaires for the tests.

pub const travel: Str = `
  {
    "start": "mode",
    "questions": {
      "mode": {
        "text": "How do you get to work?",
        "choices": [
          {"id": "car", "label": "Car"},
          {"id": "transit", "label": "Bus or train"},
          {"id": "walk", "label": "On foot"}
        ],
        "jumps": [{"question": "mode", "choices": ["car"], "to": "parking"}],
        "next": "happy"
      },
      "parking": {"text": "Where do you park?", "next": "happy"},
      "happy": {
        "text": "You said: {{mode}}. Are you happy with that?",
        "choices": [{"id": "yes", "label": "Yes"}, {"id": "no", "label": "No"}],
        "jumps": [{"question": "mode", "choices": ["walk"], "to": "walker"}],
        "next": "end"
      }
    },
    "endings": {"end": "Thank you.", "walker": "Keep walking!"}
  }
  `
