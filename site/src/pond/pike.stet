// The pike's body and its moods. What it does to the fish is in hunt.stet.
import math { tau }
import shading { Vec2, clamp, mix, modulo, saturate, vec2 }
import ./geometry { Shore, turn_toward }

pub const joint_count = 12
pub const joint_spacing: F32 = 2.1

// It can strike at any fish in a circle of this radius, just ahead of its snout.
pub const reach: F32 = 9

// Left to itself, it hunts and rests by turns, for these many seconds.
const first_rest: F32 = 9
const usual_rest: F32 = 80
const usual_hunt: F32 = 70
const hunt_after_leading: F32 = 35

// `spine` runs back from the snout. `menace` eases toward 1 while it hunts and 0 while it rests.
// `lure` is where the viewer is leading it.
pub data Pike {
  spine: [Vec2; joint_count],
  heading: Vec2,
  speed: F32 = 0,
  stroke: F32 = 0,
  is_hunting: Bool = false,
  mood_seconds_left: F32 = first_rest,
  menace: F32 = 0,
  lure: Vec2? = none,
}

pub fn lair(shore: Shore) -> Vec2 { shore.keep_inside(shore.place_at(vec2(0, 0.72)), 14) }

pub fn Pike.new(shore: Shore) -> Pike {
  heading = vec2(0.8, -0.6)
  var spine = [lair(shore) + heading * 8; joint_count]
  for k in 1..joint_count { spine[k] = spine[k - 1] - heading * joint_spacing }
  Pike { spine, heading }
}

pub fn Pike.snout(self) -> Vec2 { @spine[0] }

pub fn Pike.reach_center(self) -> Vec2 { @snout() + @heading * (reach - 1) }

pub fn Pike.lead_to(edit self, lure: Vec2?) {
  @lure = lure
  if lure is not none {
    (@is_hunting, @mood_seconds_left) = (true, hunt_after_leading)
  }
}

pub fn Pike.send_to_rest(edit self) { (@is_hunting, @mood_seconds_left) = (false, usual_rest) }

pub fn Pike.pass_time(edit self, seconds: F32) {
  @menace = saturate(@menace + seconds * (if @is_hunting { 0.8 } else { -0.3 }))
  @mood_seconds_left -= seconds
  if @mood_seconds_left > 0 { return }
  if @is_hunting { @send_to_rest() } else { (@is_hunting, @mood_seconds_left) = (true, usual_hunt) }
}

// Swims to a place, and then around it whichever way it's already turning.
pub fn Pike.circle(edit self, center: Vec2, radius: F32, seconds: F32) {
  inward = (center - @snout()).normalize_or_zero()
  around = inward.perpendicular() * (if inward.cross(@heading) < 0 { -1 } else { 1 })
  outside = ((center - @snout()).length() - radius) / radius
  @heading = turn_toward(@heading, around + inward * (outside * 2.5), 1.9 * seconds)
  @glide(clamp(14 + outside * 5, 12, 26), 2.5, seconds)
}

pub fn Pike.drift_to(edit self, place: Vec2, seconds: F32) {
  @heading = turn_toward(@heading, place - @snout(), 0.11 * @speed * seconds)
  @glide(clamp(((place - @snout()).length() - 9) * 0.6, 0, 10), 1.5, seconds)
}

// Swims after a fish, so as to hold it in the middle of its reach. It brakes hard, or it would run
// past one that's beside its snout.
pub fn Pike.shadow(edit self, place: Vec2, seconds: F32) {
  @heading = turn_toward(@heading, place - @snout(), 4 * seconds)
  @glide(clamp((place - @reach_center()).dot(@heading) * 5, 0, 34), 12, seconds)
}

pub fn Pike.dart_at(edit self, place: Vec2, seconds: F32) {
  @heading = turn_toward(@heading, place - @snout(), 9 * seconds)
  @glide(62, 12, seconds)
}

// A pike that has run into the shore slides back into the water, and glances off.
pub fn Pike.keep_afloat(edit self, shore: Shore) {
  afloat = shore.keep_inside(@snout(), 1)
  shift = afloat - @snout()
  @heading = turn_toward(@heading, shift, shift.length() * 0.2)
  @slide_to(afloat)
}

// Puts the snout at a place, without bending the body.
pub fn Pike.slide_to(edit self, place: Vec2) {
  for k in 1..joint_count { @spine[k] += place - @spine[0] }
  @spine[0] = place
}

// The snout moves on, and drags each joint after it. `haste` is how quickly the speed changes.
fn Pike.glide(edit self, wanted_speed: F32, haste: F32, seconds: F32) {
  @speed = mix(@speed, wanted_speed, min(haste * seconds, 1))
  @stroke = modulo(@stroke + (1.2 + @speed * 0.36) * seconds, tau)
  @spine[0] += @heading * (@speed * seconds)
  var backward = @heading * -1
  for k in 1..joint_count {
    // The head is stiff, and the body bends more toward the tail.
    backward = turn_toward(
      backward,
      @spine[k] - @spine[k - 1],
      if k == 1 { 1 } else { 0.08 + 0.03 * F32(k) },
    )
    @spine[k] = @spine[k - 1] + backward * joint_spacing
  }
}
