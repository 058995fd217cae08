// How questions are filed: by the car's make, and by the part of it that's being worked on.

pub table Make | label: Str {
  audi         | "Audi"
  bmw          | "BMW"
  borgward     | "Borgward"
  dkw          | "DKW"
  ford         | "Ford Köln"
  mercedes     | "Mercedes-Benz"
  nsu          | "NSU"
  opel         | "Opel"
  porsche      | "Porsche"
  trabant      | "Trabant"
  volkswagen   | "Volkswagen"
  wartburg     | "Wartburg"
  other        | "Other make"
}

pub table Area | label: Str {
  body         | "Body and paint"
  brakes       | "Brakes"
  electrics    | "Electrics"
  engine       | "Engine and fuel"
  gearbox      | "Gearbox and clutch"
  interior     | "Interior and trim"
  suspension   | "Suspension and steering"
  other        | "Something else"
}
