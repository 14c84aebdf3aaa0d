// The state of play.
import ./atlas { WorldNumber, world_at }

pub var number: WorldNumber = 1

// The world and its sky follow from the number alone, so no decree can change them.
pub live world = world_at(@number)
pub live sky = @world.sky()
