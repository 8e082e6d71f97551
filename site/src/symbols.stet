// The small signs that mean the same on every screen.
import icons { Icon }
import ../../share/damage { Damage }
import ../../share/drawing { Color }
import ../../share/supplies { Equipment, Estimate, height, ladder_reach_cm }
import ../../share/treatment { Treatment }

pub view DamageSymbol(damage: Damage, ...span) {
  <span class="symbol damage-{damage.name}" ...>
    match damage {
      :peeling => <Icon name={icons.sticky_note}/>
      :fading => <Icon name={icons.sun}/>
      :damp => <Icon name={icons.droplet}/>
      :graffiti => <Icon name={icons.spray_can}/>
    }
  </span>
}

// They differ in shape, so that they can be told apart in black and white. A square to repaint has
// only an outline, since she has to see its design.
pub view TreatmentSymbol(treatment: Treatment) {
  <span class="treatment treatment-{treatment.name}">
    if treatment is :clean { <Icon name={icons.sparkles}/> }
  </span>
}

pub view Swatch(color: Color) {
  <svg class="swatch" viewBox="0 0 1 1" aria-hidden="true">
    <rect width="1" height="1" fill="rgb({color.red} {color.green} {color.blue})"/>
  </svg>
}

pub view EquipmentBadge(equipment: Equipment) {
  <span class="badge" class.primary={equipment is :ladder} class.warning={equipment is :lift}>
    {equipment.label}
  </span>
}

// What she needs to stand on, and why.
pub view Reach(estimate: Estimate) {
  <p class="reach">
    <EquipmentBadge equipment={estimate.equipment}/>
    " The top edge is {height(estimate.top_cm)} up."
    if estimate.equipment is :lift and estimate.top_cm <= ladder_reach_cm {
      " The ground slopes too much for a ladder."
    }
  </p>
}

pub view MoistureFlag() { <span class="flag"><Icon name={icons.flag}/></span> }
