// What's known about a host's habits.
import icons { Icon }
import ./rules/habits { Habits }

pub view Dossier(habits: Habits?) {
  <ul class="dossier">
    if habits is some(known) {
      <Habit icon={icons.timer} title={known.pausing.title} detail={known.pausing.detail}/>
      <Habit icon={icons.door_open} title={known.opening.title} detail={known.opening.detail}/>
      <Habit icon={icons.eye} title={known.glancing.title} detail={known.glancing.detail}/>
    } else {
      <Habit
        icon={icons.timer}
        title="His pauses mean something"
        detail="But what? Study the replays."
      />
      <Habit
        icon={icons.door_open}
        title="His choice of goat might"
        detail="Watch which doors he skips."
      />
      <Habit
        icon={icons.eye}
        title="So might a glance"
        detail="All is revealed after the last round."
      />
    }
  </ul>
}

view Habit(icon: icons.Drawing, title: Str, detail: Str) {
  <li>
    <Icon name={icon}/>
    <div><strong>{title}</strong><small>{detail}</small></div>
  </li>
}
