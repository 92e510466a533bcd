import ./looks { Look }
import ./tally { Tally }

pub const small_coral = Look { coat: :coral, build: :small }
pub const large_coral = Look { coat: :coral, build: :large }
pub const small_azure = Look { coat: :azure, build: :small }
pub const large_azure = Look { coat: :azure, build: :large }
pub const medium_azure = Look { coat: :azure, build: :medium }
pub const small_gold = Look { coat: :gold, build: :small }
pub const medium_gold = Look { coat: :gold, build: :medium }
pub const large_gold = Look { coat: :gold, build: :large }
pub const medium_pearl = Look { coat: :pearl, build: :medium }

pub fn tally_of(looks: [Look]) -> Tally {
  var counted = Tally {}
  for look in looks { counted = counted.plus(look) }
  counted
}
