// The page's address, which names the wood and the pig, so that a friend can go on the same hunt.
import router
import ./rules/diary { WoodNumber }
import ./rules/pig { Pig }

// What the address asked for as the page opened. A part that's unknown counts as none.
pub data Link { wood: WoodNumber?, pig: Pig?, is_wood_unknown: Bool, is_pig_unknown: Bool }

pub var link = read_link()

fn read_link() -> Link {
  (wood_text, pig_text) = (router.query("wood"), router.query("pig"))
  wood = if wood_text?.to_int() is some(number) { WoodNumber.of(number) } else { none }
  pig = if pig_text is some(name) { Pig.from_name(name) } else { none }
  Link {
    wood,
    // A wood with no pig means Clover, as it did before there was a choice.
    pig: if wood is not none and pig is none { :clover } else { pig },
    is_wood_unknown: wood_text is not none and wood is none,
    is_pig_unknown: pig_text is not none and pig is none,
  }
}

pub fn show(wood: WoodNumber, pig: Pig) {
  if pig == :clover {
    router.replace("?wood={wood}")
  } else {
    router.replace("?wood={wood}&pig={pig.name}")
  }
}
