import ../text/glossary { Glossary }

// `forms` has commas between the ways to write the currency. `cent` and `cents` name its hundredth
// part, and are empty if it has none.
pub table Currency | forms: Str     | singular: Str        | plural: Str           | cent: Str = "" | cents: Str = "" {
  dollar           | "$"            | "dollar"             | "dollars"             | "cent"         | "cents"
  usd              | "USD,US$"      | "U S dollar"         | "U S dollars"         | "cent"         | "cents"
  cad              | "CAD,C$,CA$"   | "Canadian dollar"    | "Canadian dollars"    | "cent"         | "cents"
  aud              | "AUD,A$,AU$"   | "Australian dollar"  | "Australian dollars"  | "cent"         | "cents"
  nzd              | "NZD,NZ$"      | "New Zealand dollar" | "New Zealand dollars" | "cent"         | "cents"
  hkd              | "HKD,HK$"      | "Hong Kong dollar"   | "Hong Kong dollars"   | "cent"         | "cents"
  gbp              | "GBP,£"        | "pound"              | "pounds"              | "penny"        | "pence"
  eur              | "EUR,€"        | "euro"               | "euros"               | "cent"         | "cents"
  chf              | "CHF"          | "Swiss franc"        | "Swiss francs"        | "centime"      | "centimes"
  inr              | "INR,₹,Rs,Rs." | "rupee"              | "rupees"              | "paisa"        | "paise"
  brl              | "BRL,R$"       | "real"               | "reais"               | "centavo"      | "centavos"
  rub              | "RUB,₽"        | "ruble"              | "rubles"              | "kopek"        | "kopeks"
  ngn              | "₦"            | "naira"              | "naira"               | "kobo"         | "kobo"
  php              | "₱"            | "peso"               | "pesos"               | "centavo"      | "centavos"
  mxn              | "MX$"          | "Mexican peso"       | "Mexican pesos"       | "centavo"      | "centavos"
  lira             | "₺"            | "lira"               | "lira"
  ils              | "₪"            | "shekel"             | "shekels"
  jpy              | "JPY,¥"        | "yen"                | "yen"
  cny              | "CNY,RMB"      | "yuan"               | "yuan"
  krw              | "KRW,₩"        | "won"                | "won"
  cent_sign        | "¢"            | "cent"               | "cents"
}

pub fn known() -> Glossary<Currency> {
  var currencies = Glossary<Currency>.new()
  for currency in Currency.all {
    for written in currency.forms.split(',') { currencies.add(written, currency) }
  }

  currencies
}
