// What a note is about.
pub table Topic | label: Str {
  rates         | "GST rates"
  input_credit  | "Input tax credit"
  invoices      | "Invoices and e-way bills"
  registration  | "Registration and composition"
  returns       | "Returns and penalties"
  income_tax    | "Income tax"
  other         | "Other"
}
