// The count of a group of fish, and how much one more fish would stand out among them.
import ./looks { Build, Coat, Look }

// A fish's oddness is 0 among its exact likes, and 1,000 among fish that share nothing with it.
// Three quarters of that comes from its coat, and the rest from its build.
pub const max_oddness = 1000
const coat_contrast = 750
const build_contrast = 125

pub data Tally { size: Int = 0, coats: [Int; 5] = [0; 5], builds: [Int; 3] = [0; 3] }

pub fn Tally.of_coat(self, coat: Coat) -> Int { @coats[Int(coat)] }

pub fn Tally.of_build(self, build: Build) -> Int { @builds[Int(build)] }

pub fn Tally.plus(self, look: Look) -> Tally { @changed_by(1, look) }

pub fn Tally.minus(self, look: Look) -> Tally { @changed_by(-1, look) }

fn Tally.changed_by(take self, amount: Int, look: Look) -> Tally {
  @size += amount
  @coats[Int(look.coat)] += amount
  @builds[Int(look.build)] += amount
  self
}

// The mean contrast between a fish and these companions. With none it has nobody to hide among, so
// it's as odd as a fish can be.
pub fn Tally.oddness_of(self, look: Look) -> Int {
  claim if @size == 0 { result == max_oddness }

  if @size <= 0 { return max_oddness }
  other_coats = @size - @of_coat(look.coat)
  (other_coats * coat_contrast + @build_steps_from(look.build) * build_contrast) / @size
}

// Small is one step from medium, and two from large.
fn Tally.build_steps_from(self, build: Build) -> Int {
  match build {
    :small => @of_build(:medium) + 2 * @of_build(:large)
    :medium => @of_build(:small) + @of_build(:large)
    :large => @of_build(:medium) + 2 * @of_build(:small)
  }
}
