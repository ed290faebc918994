import ../rules/market { Company }

// A form's field for choosing a company, which `chosen` holds by name.
pub view CompanyPicker(label: Str, among: [Company], edit chosen: Text) {
  // Another tab may have removed or renamed her choice.
  live shown = among.first_where(it => it.name == @chosen)?.name else ""

  <label>
    {label}
    <select value={@shown} on.change={@chosen = value}>
      <option value="">"Choose…"</option>
      for company in among { <option value={company.name}>{company.name}</option> }
    </select>
  </label>
}
