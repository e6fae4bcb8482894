import widgets/dialog
import ../../src/ratings { ShownRating }
import ./words { setting_text }

// A rating never changes, so its id is enough to say what the person saw.
pub view WithdrawButton(rating: ShownRating) {
  live description = "{rating.verdict.name} rating of {setting_text(rating.setting)}"

  <button
    class="small"
    aria-label="Withdraw your {@description}"
    on.click={
      id = copy rating.id
      is_sure = await dialog.confirm(
        "Withdraw your {@description}?",
        detail: "It stays on record but stops counting, which may change the recommendation.",
        accept: "Withdraw rating",
        is_destructive: true,
      )
      if is_sure { await Server.ratings.withdraw(id) }
    }
  >
    "Withdraw"
  </button>
}
