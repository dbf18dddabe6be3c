{
  "languages": ["en", "pl"],
  "fallbacks": {"szl": ["pl"]},
  "wording": {
    "en": {
      "terms": {
        "product": {"plain": "Nimbus"},
        "trash": {"plain": "Shredder"}
      },
      "messages": {
        "teaser": "{@product.plain} Pro is coming soon"
      }
    },
    "pl": {
      "terms": {
        "product": {"nominative": "Nimbus", "locative": "Nimbusie"},
        "trash": {"nominative": "Niszczarka", "genitive": "Niszczarki", "gender": "feminine"}
      }
    }
  }
}
