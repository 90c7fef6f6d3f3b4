// The currencies that a trip can use.

pub type Decimals = Int where 0 <= it <= 3

// `decimals` is how many are used for cash, which may be fewer than a bank uses. A trip saves the
// whole record, so editing the list below can't change what its amounts mean.
pub data Currency { code: Text, name: Text, decimals: Decimals }

pub fn with_code(code: Str) -> Currency? { known.first_where(currency => currency.code == code) }

pub const known: List<Currency> = [
  Currency { code: "ALL", name: "Albanian lek", decimals: 0 },
  Currency { code: "DZD", name: "Algerian dinar", decimals: 0 },
  Currency { code: "ARS", name: "Argentine peso", decimals: 0 },
  Currency { code: "AMD", name: "Armenian dram", decimals: 0 },
  Currency { code: "AUD", name: "Australian dollar", decimals: 2 },
  Currency { code: "AZN", name: "Azerbaijani manat", decimals: 2 },
  Currency { code: "BHD", name: "Bahraini dinar", decimals: 3 },
  Currency { code: "BDT", name: "Bangladeshi taka", decimals: 2 },
  Currency { code: "BZD", name: "Belize dollar", decimals: 2 },
  Currency { code: "BOB", name: "Bolivian boliviano", decimals: 2 },
  Currency { code: "BAM", name: "Bosnian mark", decimals: 2 },
  Currency { code: "BWP", name: "Botswana pula", decimals: 2 },
  Currency { code: "BRL", name: "Brazilian real", decimals: 2 },
  Currency { code: "GBP", name: "British pound", decimals: 2 },
  Currency { code: "KHR", name: "Cambodian riel", decimals: 0 },
  Currency { code: "CAD", name: "Canadian dollar", decimals: 2 },
  Currency { code: "XAF", name: "Central African CFA franc", decimals: 0 },
  Currency { code: "XPF", name: "CFP franc", decimals: 0 },
  Currency { code: "CLP", name: "Chilean peso", decimals: 0 },
  Currency { code: "CNY", name: "Chinese yuan", decimals: 2 },
  Currency { code: "COP", name: "Colombian peso", decimals: 0 },
  Currency { code: "CRC", name: "Costa Rican colón", decimals: 0 },
  Currency { code: "CUP", name: "Cuban peso", decimals: 2 },
  Currency { code: "CZK", name: "Czech koruna", decimals: 2 },
  Currency { code: "DKK", name: "Danish krone", decimals: 2 },
  Currency { code: "DOP", name: "Dominican peso", decimals: 2 },
  Currency { code: "XCD", name: "East Caribbean dollar", decimals: 2 },
  Currency { code: "EGP", name: "Egyptian pound", decimals: 2 },
  Currency { code: "ETB", name: "Ethiopian birr", decimals: 2 },
  Currency { code: "EUR", name: "Euro", decimals: 2 },
  Currency { code: "FJD", name: "Fijian dollar", decimals: 2 },
  Currency { code: "GEL", name: "Georgian lari", decimals: 2 },
  Currency { code: "GHS", name: "Ghanaian cedi", decimals: 2 },
  Currency { code: "GTQ", name: "Guatemalan quetzal", decimals: 2 },
  Currency { code: "HKD", name: "Hong Kong dollar", decimals: 2 },
  Currency { code: "HUF", name: "Hungarian forint", decimals: 0 },
  Currency { code: "ISK", name: "Icelandic króna", decimals: 0 },
  Currency { code: "INR", name: "Indian rupee", decimals: 2 },
  Currency { code: "IDR", name: "Indonesian rupiah", decimals: 0 },
  Currency { code: "ILS", name: "Israeli shekel", decimals: 2 },
  Currency { code: "JMD", name: "Jamaican dollar", decimals: 2 },
  Currency { code: "JPY", name: "Japanese yen", decimals: 0 },
  Currency { code: "JOD", name: "Jordanian dinar", decimals: 3 },
  Currency { code: "KZT", name: "Kazakh tenge", decimals: 0 },
  Currency { code: "KES", name: "Kenyan shilling", decimals: 2 },
  Currency { code: "KWD", name: "Kuwaiti dinar", decimals: 3 },
  Currency { code: "KGS", name: "Kyrgyz som", decimals: 2 },
  Currency { code: "LAK", name: "Lao kip", decimals: 0 },
  Currency { code: "MKD", name: "Macedonian denar", decimals: 0 },
  Currency { code: "MGA", name: "Malagasy ariary", decimals: 0 },
  Currency { code: "MYR", name: "Malaysian ringgit", decimals: 2 },
  Currency { code: "MVR", name: "Maldivian rufiyaa", decimals: 2 },
  Currency { code: "MUR", name: "Mauritian rupee", decimals: 2 },
  Currency { code: "MXN", name: "Mexican peso", decimals: 2 },
  Currency { code: "MDL", name: "Moldovan leu", decimals: 2 },
  Currency { code: "MNT", name: "Mongolian tögrög", decimals: 0 },
  Currency { code: "MAD", name: "Moroccan dirham", decimals: 2 },
  Currency { code: "NAD", name: "Namibian dollar", decimals: 2 },
  Currency { code: "NPR", name: "Nepalese rupee", decimals: 2 },
  Currency { code: "NZD", name: "New Zealand dollar", decimals: 2 },
  Currency { code: "NIO", name: "Nicaraguan córdoba", decimals: 2 },
  Currency { code: "NGN", name: "Nigerian naira", decimals: 0 },
  Currency { code: "NOK", name: "Norwegian krone", decimals: 2 },
  Currency { code: "OMR", name: "Omani rial", decimals: 3 },
  Currency { code: "PKR", name: "Pakistani rupee", decimals: 0 },
  Currency { code: "PYG", name: "Paraguayan guaraní", decimals: 0 },
  Currency { code: "PEN", name: "Peruvian sol", decimals: 2 },
  Currency { code: "PHP", name: "Philippine peso", decimals: 2 },
  Currency { code: "PLN", name: "Polish zloty", decimals: 2 },
  Currency { code: "QAR", name: "Qatari riyal", decimals: 2 },
  Currency { code: "RON", name: "Romanian leu", decimals: 2 },
  Currency { code: "RUB", name: "Russian ruble", decimals: 2 },
  Currency { code: "RWF", name: "Rwandan franc", decimals: 0 },
  Currency { code: "SAR", name: "Saudi riyal", decimals: 2 },
  Currency { code: "RSD", name: "Serbian dinar", decimals: 0 },
  Currency { code: "SGD", name: "Singapore dollar", decimals: 2 },
  Currency { code: "ZAR", name: "South African rand", decimals: 2 },
  Currency { code: "KRW", name: "South Korean won", decimals: 0 },
  Currency { code: "LKR", name: "Sri Lankan rupee", decimals: 2 },
  Currency { code: "SEK", name: "Swedish krona", decimals: 2 },
  Currency { code: "CHF", name: "Swiss franc", decimals: 2 },
  Currency { code: "TWD", name: "Taiwan dollar", decimals: 0 },
  Currency { code: "TZS", name: "Tanzanian shilling", decimals: 0 },
  Currency { code: "THB", name: "Thai baht", decimals: 2 },
  Currency { code: "TND", name: "Tunisian dinar", decimals: 3 },
  Currency { code: "TRY", name: "Turkish lira", decimals: 2 },
  Currency { code: "AED", name: "UAE dirham", decimals: 2 },
  Currency { code: "UGX", name: "Ugandan shilling", decimals: 0 },
  Currency { code: "UAH", name: "Ukrainian hryvnia", decimals: 2 },
  Currency { code: "UYU", name: "Uruguayan peso", decimals: 2 },
  Currency { code: "USD", name: "US dollar", decimals: 2 },
  Currency { code: "UZS", name: "Uzbek som", decimals: 0 },
  Currency { code: "VND", name: "Vietnamese dong", decimals: 0 },
  Currency { code: "XOF", name: "West African CFA franc", decimals: 0 },
  Currency { code: "ZMW", name: "Zambian kwacha", decimals: 2 },
]

expect Set.of(known.map(currency => currency.code)).size == known.size
