// The systems that a dance can be written in.
pub table Notation | label: Str {
  benesh           | "Benesh"
  labanotation     | "Labanotation"
  eshkol_wachman   | "Eshkol-Wachman"
  stepanov         | "Stepanov"
  other            | "Other notation"
}
