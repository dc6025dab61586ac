// The show that a first visit begins with.
import ../rules/shell { Shell }
import ../rules/show { Design, Show }
import ./designs

pub fn new_show() -> Show { Show { rack: rack() } }

fn rack() -> List<Design> {
  [
    Design { name: "Heart", shell: designs.heart() },
    Design { name: "Peony", shell: designs.peony() },
    Design { name: "Willow", shell: designs.willow() },
    Design { name: "Star", shell: designs.star() },
    Design { name: "Blossom", shell: designs.blossom() },
    Design { name: "Saturn", shell: designs.saturn() },
    Design { name: "Smile", shell: designs.smile() },
    Design { name: "Galaxy", shell: designs.galaxy() },
    Design { name: "Butterfly", shell: designs.butterfly() },
    Design { name: "Wheel", shell: designs.ghost_wheel() },
    Design { name: "Bouquet", shell: designs.bouquet() },
    Design { name: "Your own", shell: Shell() },
  ]
}
