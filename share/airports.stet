// The airports that a trip can use. They're a fixed list, so that a parcel is never left unmatched
// because two people spelled its destination differently.

pub type Region = saudi_arabia | indonesia | on_the_way

pub table Airport | code: Str | city: Str                | region: Region {
  jed             | "JED"     | "Jeddah"                 | :saudi_arabia
  med             | "MED"     | "Madinah"                | :saudi_arabia
  tif             | "TIF"     | "Taif"                   | :saudi_arabia
  ynb             | "YNB"     | "Yanbu"                  | :saudi_arabia
  ruh             | "RUH"     | "Riyadh"                 | :saudi_arabia
  amq             | "AMQ"     | "Ambon"                  | :indonesia
  bpn             | "BPN"     | "Balikpapan"             | :indonesia
  btj             | "BTJ"     | "Banda Aceh"             | :indonesia
  tkg             | "TKG"     | "Bandar Lampung"         | :indonesia
  bdo             | "BDO"     | "Bandung"                | :indonesia
  bdj             | "BDJ"     | "Banjarmasin"            | :indonesia
  bwx             | "BWX"     | "Banyuwangi"             | :indonesia
  bth             | "BTH"     | "Batam"                  | :indonesia
  buw             | "BUW"     | "Baubau"                 | :indonesia
  bks             | "BKS"     | "Bengkulu"               | :indonesia
  bej             | "BEJ"     | "Berau"                  | :indonesia
  bik             | "BIK"     | "Biak"                   | :indonesia
  bmu             | "BMU"     | "Bima"                   | :indonesia
  dps             | "DPS"     | "Denpasar"               | :indonesia
  ene             | "ENE"     | "Ende"                   | :indonesia
  gto             | "GTO"     | "Gorontalo"              | :indonesia
  cgk             | "CGK"     | "Jakarta"                | :indonesia
  hlp             | "HLP"     | "Jakarta Halim"          | :indonesia
  djb             | "DJB"     | "Jambi"                  | :indonesia
  djj             | "DJJ"     | "Jayapura"               | :indonesia
  dhx             | "DHX"     | "Kediri"                 | :indonesia
  kdi             | "KDI"     | "Kendari"                | :indonesia
  kjt             | "KJT"     | "Kertajati"              | :indonesia
  ktg             | "KTG"     | "Ketapang"               | :indonesia
  koe             | "KOE"     | "Kupang"                 | :indonesia
  lbj             | "LBJ"     | "Labuan Bajo"            | :indonesia
  lop             | "LOP"     | "Lombok"                 | :indonesia
  llj             | "LLJ"     | "Lubuklinggau"           | :indonesia
  luw             | "LUW"     | "Luwuk"                  | :indonesia
  upg             | "UPG"     | "Makassar"               | :indonesia
  mlg             | "MLG"     | "Malang"                 | :indonesia
  mju             | "MJU"     | "Mamuju"                 | :indonesia
  mdc             | "MDC"     | "Manado"                 | :indonesia
  mkw             | "MKW"     | "Manokwari"              | :indonesia
  kno             | "KNO"     | "Medan"                  | :indonesia
  mkq             | "MKQ"     | "Merauke"                | :indonesia
  pdg             | "PDG"     | "Padang"                 | :indonesia
  pky             | "PKY"     | "Palangka Raya"          | :indonesia
  plm             | "PLM"     | "Palembang"              | :indonesia
  plw             | "PLW"     | "Palu"                   | :indonesia
  pkn             | "PKN"     | "Pangkalan Bun"          | :indonesia
  pgk             | "PGK"     | "Pangkalpinang"          | :indonesia
  pku             | "PKU"     | "Pekanbaru"              | :indonesia
  pnk             | "PNK"     | "Pontianak"              | :indonesia
  aap             | "AAP"     | "Samarinda"              | :indonesia
  smq             | "SMQ"     | "Sampit"                 | :indonesia
  srg             | "SRG"     | "Semarang"               | :indonesia
  soc             | "SOC"     | "Solo"                   | :indonesia
  soq             | "SOQ"     | "Sorong"                 | :indonesia
  swq             | "SWQ"     | "Sumbawa Besar"          | :indonesia
  sub             | "SUB"     | "Surabaya"               | :indonesia
  tjq             | "TJQ"     | "Tanjung Pandan"         | :indonesia
  tnj             | "TNJ"     | "Tanjungpinang"          | :indonesia
  trk             | "TRK"     | "Tarakan"                | :indonesia
  tte             | "TTE"     | "Ternate"                | :indonesia
  tim             | "TIM"     | "Timika"                 | :indonesia
  yia             | "YIA"     | "Yogyakarta"             | :indonesia
  jog             | "JOG"     | "Yogyakarta Adisutjipto" | :indonesia
  auh             | "AUH"     | "Abu Dhabi"              | :on_the_way
  amm             | "AMM"     | "Amman"                  | :on_the_way
  bah             | "BAH"     | "Bahrain"                | :on_the_way
  bwn             | "BWN"     | "Bandar Seri Begawan"    | :on_the_way
  bkk             | "BKK"     | "Bangkok"                | :on_the_way
  cai             | "CAI"     | "Cairo"                  | :on_the_way
  cmb             | "CMB"     | "Colombo"                | :on_the_way
  doh             | "DOH"     | "Doha"                   | :on_the_way
  dxb             | "DXB"     | "Dubai"                  | :on_the_way
  ist             | "IST"     | "Istanbul"               | :on_the_way
  kul             | "KUL"     | "Kuala Lumpur"           | :on_the_way
  kwi             | "KWI"     | "Kuwait"                 | :on_the_way
  bom             | "BOM"     | "Mumbai"                 | :on_the_way
  mct             | "MCT"     | "Muscat"                 | :on_the_way
  sin             | "SIN"     | "Singapore"              | :on_the_way
}

pub fn Airport.label(self) -> Text { "{@city} ({@code})" }

pub fn Airport.takes_parcels(self) -> Bool { @region is not :saudi_arabia }
