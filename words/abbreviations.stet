// The abbreviations that every reader knows.

import ../text/glossary { Glossary }

// Where an abbreviation has a given meaning.
pub type Place =
  | anywhere
  | before_name    // As in "St. Paul".
  | after_name     // As in "Main St." and "5th St."
  | before_number  // As in "No. 5".

pub data Abbreviation { written: Text, spoken: Text, place: Place = :anywhere }

// Each list has semicolons between its entries, and commas between the ways to write one.
const anywhere = """
  e.g.=for example; i.e.=that is; etc.,etc=et cetera; vs.,vs=versus; cf.=compare; viz.=namely;
  et al.=and others; a.k.a.=also known as; approx.=approximately; w/=with; w/o=without;
  c/o=care of; n/a,N/A=not applicable; 24/7=twenty-four seven; dept.=department; govt.=government;
  misc.=miscellaneous; tel.=telephone; Inc.=Incorporated; Ltd.,Ltd=Limited; Corp.=Corporation;
  Bros.=Brothers; Univ.=University; Jr.,Jr=Junior; Ph.D.,PhD=P H D; Mr.=Mister; Mrs.=Missus;
  Dr.=Doctor; Prof.=Professor; St.=Street; Ave.=Avenue; Blvd.,Blvd=Boulevard; Rd.=Road;
  Hwy.,Hwy=Highway; Feb.=February; Apr.=April; Aug.=August; Sep.,Sept.=September; Oct.=October;
  Nov.=November; Dec.=December
  """

const before_name = """
  Mr.,Mr=Mister; Mrs.,Mrs=Missus; Ms.,Ms=Miz; Dr.,Dr=Doctor; Prof.,Prof=Professor; St.,St=Saint;
  Mt.,Mt=Mount; Ft.=Fort; Rev.=Reverend; Fr.=Father; Sr.=Senior; Gen.=General; Col.=Colonel;
  Maj.=Major; Capt.=Captain; Lt.=Lieutenant; Sgt.=Sergeant; Gov.=Governor; Sen.=Senator;
  Rep.=Representative; Pres.=President; Hon.=Honorable; vs.,v.=versus
  """

const after_name = """
  St.,St=Street; Dr.,Dr=Drive; Ave.,Ave=Avenue; Rd.,Rd=Road; Ln.=Lane; Ct.=Court; Pl.=Place;
  Sq.=Square; Sr.=Senior; Co.=Company
  """

const before_number = """
  No.=Number; Nos.=Numbers; p.=page; pp.=pages; vol.=volume; ch.=chapter; Fig.=Figure; eq.=equation;
  apt.=apartment; ext.=extension; c.,ca.=circa; est.=established
  """

type BadEntry { entry: Text }

// This is worked out by the build, which a slip in the lists would stop.
pub const known: Glossary<Abbreviation> = glossary_of_lists()

// Where two meanings fit, the one that's added later wins.
fn glossary_of_lists() -> Glossary<Abbreviation> {
  var all = Glossary<Abbreviation>.new()
  add_list(edit all, anywhere, :anywhere)
  add_list(edit all, before_number, :before_number)
  add_list(edit all, before_name, :before_name)
  add_list(edit all, after_name, :after_name)
  all
}

fn add_list(edit all: Glossary<Abbreviation>, list: Str, place: Place) {
  for entry in list.split(';') {
    (forms, some(spoken)) = entry.trim().cut('=') else fail BadEntry { entry }
    for written in forms.split(',') {
      if written.is_empty() { fail BadEntry { entry } }
      add(edit all, Abbreviation { written, spoken, place })
    }
  }
}

// One that's written in lower case is also added with a capital, as it would begin a sentence. A
// single letter isn't, since "P." is an initial.
pub fn add(edit all: Glossary<Abbreviation>, abbreviation: Abbreviation) {
  require not abbreviation.written.is_empty()

  written = capitalized(abbreviation.written)
  if written != abbreviation.written and written.trim_suffix(".").size > 1 {
    spoken = capitalized(abbreviation.spoken)
    all.add(written, Abbreviation { ..abbreviation, written, spoken })
  }

  all.add(abbreviation.written, abbreviation)
}

fn capitalized(text: Str) -> Text {
  first = text.first_chars(1)
  first.upper_ascii() + text[first.size..]
}
