{
  "judges_per_booth": 2,
  "booths": [
    {"name": "Bread Mold", "subjects": ["biology"]},
    {"name": "Bean Sprouts", "subjects": ["biology"]},
    {"name": "Pond Life", "subjects": ["biology", "ecology"]},
    {"name": "Kite Lift", "subjects": ["physics"]},
    {"name": "Pendulums", "subjects": ["physics"]},
    {"name": "Solar Oven", "subjects": ["physics"], "judges_needed": 3}
  ],
  "judges": [
    {"name": "Ada", "expertise": ["biology"], "limit": 4, "conflicts": ["Kite Lift"]},
    {"name": "Bo", "expertise": ["ecology", "biology"], "limit": 3},
    {"name": "Cy", "expertise": ["physics"], "limit": 1, "conflicts": ["Pendulums"]},
    {"name": "Dee", "expertise": ["physics"], "limit": 3},
    {"name": "Eli", "expertise": ["physics"], "limit": 2}
  ]
}
