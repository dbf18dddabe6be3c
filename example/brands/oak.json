{
  "languages": ["en-GB", "pl"],
  "wording": {
    "en-GB": {
      "terms": {
        "product": {"plain": "Oak"},
        "trash": {"plain": "Bin"}
      },
      "messages": {
        "welcome": ["Good day, {name}, and welcome to {@product.plain}.", "Good day."]
      }
    }
  }
}
