// What's on the stage, and how far it has got.
import ./dice { new_seed }
import ./physics { storm_ticks }
import ./scene { Scene }

pub const freeze = F64(storm_ticks)

pub var stage = Scene.new_lobby(new_seed())

// This counts the scenes, so that a painter can tell when there's a new one.
pub var scene_count = 0

// How far the storm on the stage has got, in ticks.
pub var clock = 0.0

pub live is_hunting = @stage is :hunt(_)
pub live is_frozen = @is_hunting and @clock >= freeze

// A storm is being played and has yet to freeze, though it may be waiting.
pub live is_under_way = @is_hunting and not @is_frozen

pub fn put_on(take next: Scene, from: F64) {
  @stage = next
  @scene_count += 1
  @clock = from
}

pub fn set_clock(ticks: F64) { @clock = ticks }
