// A puzzle's level, in a word.
import ./rules/difficulty { Difficulty }

pub view LevelBadge(level: Difficulty) {
  <span class="badge level {level.name}">{level.label}</span>
}
