// The people who may turn up as guests. Their looks and positions change from case to case.

pub table Villager | title: Str  | surname: Str | latin: Str              | alibi: Str | motive: Str {
  plumb            | "Reverend"  | "Plumb"      | "Vicarius perennis"     | "I was judging, but not lest I be judged."
    | "The harvest festival display was two tins of peas and a leek."
  thrift           | "Miss"      | "Thrift"     | "Postmistressa curiosa"
    | "I never stirred. One might miss something."
    | "It had been bothering her all week whether it would go second class."
  burdock          | "Major"     | "Burdock"    | "Bombasticus major"     | "Held my position, as at all times."
    | "He had come second eleven years running, and regarded it as a siege."
  comfrey          | "Doctor"    | "Comfrey"    | "Medica officinalis"    | "Stuck there, being shown people's knees."
    | "No healthy vegetable swells like that, and she meant to operate."
  tansy            | "Lady"      | "Tansy"      | "Aristocrata frigida"   | "One does not move. People come to one."
    | "The Hall has forty draughty doors, and one must start somewhere."
  sorrel           | "Mr"        | "Sorrel"     | "Publicanus rubicundus" | "Never budged. Too full to budge."
    | "The Dog and Trowel had promised forty dinners, and he had one onion."
  medlar           | "Mrs"       | "Medlar"     | "Chutneya vulgaris"     | "I stayed put, and minded my own business."
    | "She had two hundred empty jars, and the labels were already written."
  yarrow           | "Professor" | "Yarrow"     | "Pedanticus horribilis" | "My displacement was, strictly, nil."
    | "It is botanically a berry, and he could not bear to see it in Vegetables."
  borage           | "Farmer"    | "Borage"     | "Rusticus taciturnus"   | "Stood there. Kept on standing there."
    | "His prize sow had a birthday coming, and she is hard to buy for."
  vetch            | "Madame"    | "Vetch"      | "Clairvoyantia dubia"   | "The spirits bade me keep quite still."
    | "She had foretold a great loss at the fête, and it was getting late."
}

pub fn Villager.full_name(self) -> Text { "{@title} {@surname}" }
