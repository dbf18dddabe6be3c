{
  "wording": {
    "en": {
      "numbers": {"decimal": ".", "group": ","},
      "terms": {
        "trash": {"plain": "Trash"}
      },
      "messages": {
        "welcome": ["Welcome to {@product.plain}, {name}!", "Hi, {name}!"],
        "files.moved": [
          "Moved {count, plural, one {# file} other {# files}} to {@trash.plain}",
          "Moved {count, plural, one {# file} other {# files}}"
        ],
        "trash.empty": "{@trash.plain} is empty",
        "trial.left": "{days, plural, =0 {Last day} one {# day left} other {# days left}}"
      }
    },
    "pl": {
      "numbers": {"decimal": ",", "group": "\u00a0", "group_from": 5},
      "terms": {
        "trash": {"nominative": "Kosz", "genitive": "Kosza", "gender": "masculine"}
      },
      "messages": {
        "welcome": ["Witamy w {@product.locative}, {name}!", "Cześć, {name}!"],
        "files.moved": [
          "Przeniesiono {count, plural, one {# plik} few {# pliki} many {# plików} other {# pliku}} do {@trash.genitive}",
          "Przeniesiono {count, plural, one {# plik} few {# pliki} many {# plików} other {# pliku}}"
        ],
        "trash.empty": "{@trash.nominative} jest {@trash.gender, select, feminine {pusta} neuter {puste} other {pusty}}"
      }
    }
  }
}
