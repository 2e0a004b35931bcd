// A puzzle's level, in a word.
import ./rules/level { Level }

pub view LevelBadge(level: Level) {
  <span class="badge level {level.name}">{level.label}</span>
}
