// Each trap has one color, which style.css gives it.
import ../rules/diagnosis { Trap }

// The class that gives an element a trap's color.
pub table tint(trap: Trap?) -> Literal {
  some(:clef)       => "trap-clef"
  some(:line)       => "trap-line"
  some(:signature)  => "trap-signature"
  some(:accidental) => "trap-accidental"
  none              => "trap-none"
}
