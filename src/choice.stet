// What a letter, a digit or an arrow asks for. That's the same in play and in the logbook.
import ./night { Name }
import ./stepping { Direction }

pub type Choice = select(Size) | move_selection(Direction) | pick(Name) | move_pick(Direction)
