// What the painter plans and does, as it's saved.
import time
import ../share/damage { Title }
import ../share/grid { Square }

// A repair that's still to do. It can be changed or canceled, and residents know nothing of it.
pub data Plan { wall_id: Text, title: Title, day: time.Date, squares: List<Square> }
