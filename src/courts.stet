// The federal district courts and courts of appeals, and the ways that people spell them.

// A case's name is the court's id in PACER, and its abbreviation is the Bluebook's.
pub table Court | abbreviation: Str | title: Str {
  alnd          | "N.D. Ala."       | "Northern District of Alabama"
  almd          | "M.D. Ala."       | "Middle District of Alabama"
  alsd          | "S.D. Ala."       | "Southern District of Alabama"
  akd           | "D. Alaska"       | "District of Alaska"
  azd           | "D. Ariz."        | "District of Arizona"
  ared          | "E.D. Ark."       | "Eastern District of Arkansas"
  arwd          | "W.D. Ark."       | "Western District of Arkansas"
  cand          | "N.D. Cal."       | "Northern District of California"
  cacd          | "C.D. Cal."       | "Central District of California"
  caed          | "E.D. Cal."       | "Eastern District of California"
  casd          | "S.D. Cal."       | "Southern District of California"
  cod           | "D. Colo."        | "District of Colorado"
  ctd           | "D. Conn."        | "District of Connecticut"
  ded           | "D. Del."         | "District of Delaware"
  dcd           | "D.D.C."          | "District of Columbia"
  flnd          | "N.D. Fla."       | "Northern District of Florida"
  flmd          | "M.D. Fla."       | "Middle District of Florida"
  flsd          | "S.D. Fla."       | "Southern District of Florida"
  gand          | "N.D. Ga."        | "Northern District of Georgia"
  gamd          | "M.D. Ga."        | "Middle District of Georgia"
  gasd          | "S.D. Ga."        | "Southern District of Georgia"
  gud           | "D. Guam"         | "District of Guam"
  hid           | "D. Haw."         | "District of Hawaii"
  idd           | "D. Idaho"        | "District of Idaho"
  ilnd          | "N.D. Ill."       | "Northern District of Illinois"
  ilcd          | "C.D. Ill."       | "Central District of Illinois"
  ilsd          | "S.D. Ill."       | "Southern District of Illinois"
  innd          | "N.D. Ind."       | "Northern District of Indiana"
  insd          | "S.D. Ind."       | "Southern District of Indiana"
  iand          | "N.D. Iowa"       | "Northern District of Iowa"
  iasd          | "S.D. Iowa"       | "Southern District of Iowa"
  ksd           | "D. Kan."         | "District of Kansas"
  kyed          | "E.D. Ky."        | "Eastern District of Kentucky"
  kywd          | "W.D. Ky."        | "Western District of Kentucky"
  laed          | "E.D. La."        | "Eastern District of Louisiana"
  lamd          | "M.D. La."        | "Middle District of Louisiana"
  lawd          | "W.D. La."        | "Western District of Louisiana"
  med           | "D. Me."          | "District of Maine"
  mdd           | "D. Md."          | "District of Maryland"
  mad           | "D. Mass."        | "District of Massachusetts"
  mied          | "E.D. Mich."      | "Eastern District of Michigan"
  miwd          | "W.D. Mich."      | "Western District of Michigan"
  mnd           | "D. Minn."        | "District of Minnesota"
  msnd          | "N.D. Miss."      | "Northern District of Mississippi"
  mssd          | "S.D. Miss."      | "Southern District of Mississippi"
  moed          | "E.D. Mo."        | "Eastern District of Missouri"
  mowd          | "W.D. Mo."        | "Western District of Missouri"
  mtd           | "D. Mont."        | "District of Montana"
  ned           | "D. Neb."         | "District of Nebraska"
  nvd           | "D. Nev."         | "District of Nevada"
  nhd           | "D.N.H."          | "District of New Hampshire"
  njd           | "D.N.J."          | "District of New Jersey"
  nmd           | "D.N.M."          | "District of New Mexico"
  nynd          | "N.D.N.Y."        | "Northern District of New York"
  nyed          | "E.D.N.Y."        | "Eastern District of New York"
  nysd          | "S.D.N.Y."        | "Southern District of New York"
  nywd          | "W.D.N.Y."        | "Western District of New York"
  nced          | "E.D.N.C."        | "Eastern District of North Carolina"
  ncmd          | "M.D.N.C."        | "Middle District of North Carolina"
  ncwd          | "W.D.N.C."        | "Western District of North Carolina"
  ndd           | "D.N.D."          | "District of North Dakota"
  nmid          | "D.N. Mar. I."    | "District of the Northern Mariana Islands"
  ohnd          | "N.D. Ohio"       | "Northern District of Ohio"
  ohsd          | "S.D. Ohio"       | "Southern District of Ohio"
  oknd          | "N.D. Okla."      | "Northern District of Oklahoma"
  oked          | "E.D. Okla."      | "Eastern District of Oklahoma"
  okwd          | "W.D. Okla."      | "Western District of Oklahoma"
  ord           | "D. Or."          | "District of Oregon"
  paed          | "E.D. Pa."        | "Eastern District of Pennsylvania"
  pamd          | "M.D. Pa."        | "Middle District of Pennsylvania"
  pawd          | "W.D. Pa."        | "Western District of Pennsylvania"
  prd           | "D.P.R."          | "District of Puerto Rico"
  rid           | "D.R.I."          | "District of Rhode Island"
  scd           | "D.S.C."          | "District of South Carolina"
  sdd           | "D.S.D."          | "District of South Dakota"
  tned          | "E.D. Tenn."      | "Eastern District of Tennessee"
  tnmd          | "M.D. Tenn."      | "Middle District of Tennessee"
  tnwd          | "W.D. Tenn."      | "Western District of Tennessee"
  txnd          | "N.D. Tex."       | "Northern District of Texas"
  txed          | "E.D. Tex."       | "Eastern District of Texas"
  txsd          | "S.D. Tex."       | "Southern District of Texas"
  txwd          | "W.D. Tex."       | "Western District of Texas"
  utd           | "D. Utah"         | "District of Utah"
  vtd           | "D. Vt."          | "District of Vermont"
  vid           | "D.V.I."          | "District of the Virgin Islands"
  vaed          | "E.D. Va."        | "Eastern District of Virginia"
  vawd          | "W.D. Va."        | "Western District of Virginia"
  waed          | "E.D. Wash."      | "Eastern District of Washington"
  wawd          | "W.D. Wash."      | "Western District of Washington"
  wvnd          | "N.D.W. Va."      | "Northern District of West Virginia"
  wvsd          | "S.D.W. Va."      | "Southern District of West Virginia"
  wied          | "E.D. Wis."       | "Eastern District of Wisconsin"
  wiwd          | "W.D. Wis."       | "Western District of Wisconsin"
  wyd           | "D. Wyo."         | "District of Wyoming"
  ca1           | "1st Cir."        | "First Circuit"
  ca2           | "2d Cir."         | "Second Circuit"
  ca3           | "3d Cir."         | "Third Circuit"
  ca4           | "4th Cir."        | "Fourth Circuit"
  ca5           | "5th Cir."        | "Fifth Circuit"
  ca6           | "6th Cir."        | "Sixth Circuit"
  ca7           | "7th Cir."        | "Seventh Circuit"
  ca8           | "8th Cir."        | "Eighth Circuit"
  ca9           | "9th Cir."        | "Ninth Circuit"
  ca10          | "10th Cir."       | "Tenth Circuit"
  ca11          | "11th Cir."       | "Eleventh Circuit"
  cadc          | "D.C. Cir."       | "District of Columbia Circuit"
  cafc          | "Fed. Cir."       | "Federal Circuit"
}

pub fn Court.hears_appeals(self) -> Bool { @title.ends_with("Circuit") }

// Returns the court with this spelling, whatever its case, spaces and periods.
pub fn find(spelling: Str) -> Court? { by_key.get(key_of(spelling)) }

fn key_of(spelling: Str) -> Text {
  var key = spelling.lower_ascii().replace(" ", "").replace(".", "")
  for (variant, usual) in variants { key = key.replace(variant, usual) }
  key
}

// Older briefs often use these in place of the Bluebook's abbreviations.
const variants: List<(Text, Text)> = [
  ("circuit", "cir"),
  ("2nd", "2d"),
  ("3rd", "3d"),
  ("calif", "cal"),
  ("penn", "pa"),
  ("wisc", "wis"),
]

fn Court.spellings(self) -> List<Text> {
  var spellings: List<Text> = [@name, @abbreviation, @title]
  if @title.cut_text("District of ") is (_, some(state)) and not @hears_appeals() {
    // An id is the state's postal code and then the district, so "cand" gives "nd ca" and
    // "nd California".
    code_size = if self is :nmid { 3 } else { 2 }
    district = @name[code_size..]
    spellings.push("{district} {@name[..code_size]}")
    spellings.push("{district} {state}")
  }

  spellings
}

const by_key: Map<Text, Court> = index_spellings()

fn index_spellings() -> Map<Text, Court> {
  var index = Map<Text, Court>()
  for court in Court.all {
    for spelling in court.spellings() { index[key_of(spelling)] = court }
  }

  index
}
