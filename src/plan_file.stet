// The file that `--save` writes, which says what's hidden. README.md gives its format.
import ./plan { Plan }

pub fn write(made: Plan) -> Text {
  hunt = made.hunt
  var text = "cake: {hunt.name(hunt.cake)}\n"
  for trail in made.trails {
    text += "team: {trail.team.name}\n"
    for leg in trail.legs {
      text += "  to {hunt.name(leg.to)}: {leg.riddle.lines.join(" / ")}\n"
    }
  }

  text
}
