// Each kind of damage has one symbol and one color, on every screen.
import icons { Icon }
import ../../share/damage { Damage }

pub view DamageSymbol(damage: Damage) {
  <span class="symbol damage-{damage.name}">
    match damage {
      :peeling => <Icon name={icons.sticky_note}/>
      :fading => <Icon name={icons.sun}/>
      :damp => <Icon name={icons.droplet}/>
      :graffiti => <Icon name={icons.spray_can}/>
    }
  </span>
}
