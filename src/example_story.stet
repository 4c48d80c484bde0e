// What's in the example library, in the order that it happens. Citations stand in for ids here.
import time { Date }
import ./advice { Wording }
import ./law { Ruling }

pub type Step = enter(Ruling) | publish(Wording)

pub fn steps(today: Date) -> List<Step> { sweet_shops() + input_credit(today) + paperwork() }

// One note's support has returned, and the note that replaced it has lost its own.
fn sweet_shops() -> List<Step> {
  [
    :enter(Ruling {
      citation: "Circular 41/2018",
      holding: "Sweets and namkeen sold over the counter are goods, even if the shop has tables.",
      rank: :circular,
      starts: on(2018, 4, 12),
    }),
    :publish(Wording {
      title: "Counter sales of sweets are goods",
      topic: :rates,
      advice: "Bill what you sell over the counter as goods, and keep your input credit. Use a separate bill book for anything served at a table.",
      rests_on: ["Circular 41/2018"],
    }),
    :enter(Ruling {
      citation: "Kesar Mithai Ghar v. Commissioner",
      holding: "A sweet shop with seating is a restaurant for all its sales, even at the counter.",
      rank: :tribunal,
      starts: on(2020, 9, 3),
      sets_aside: ["Circular 41/2018"],
    }),
    :publish(Wording {
      title: "A sweet shop with tables is a restaurant",
      topic: :rates,
      advice: "If customers can sit down, bill every sale as restaurant service, and claim no input credit.",
      rests_on: ["Kesar Mithai Ghar v. Commissioner"],
    }),
    :enter(Ruling {
      citation: "Annapurna Sweets v. Union of India",
      holding: "Seating doesn't change what a takeaway sale is. The view in Kesar is overruled.",
      rank: :high_court,
      starts: on(2024, 2, 19),
      sets_aside: ["Kesar Mithai Ghar v. Commissioner"],
    }),
    :enter(Ruling {
      citation: "In re Madhur Bakers",
      holding: "A bakery with two tables supplies restaurant service on every sale.",
      rank: :advance,
      starts: on(2025, 1, 8),
      sets_aside: ["Annapurna Sweets v. Union of India"],
    }),
  ]
}

// One note is safe, and another is about to lose its support.
fn input_credit(today: Date) -> List<Step> {
  [
    :enter(Ruling {
      citation: "Lakshmi Traders v. State Tax Officer",
      holding: "A buyer who paid in good faith keeps the credit if the supplier doesn't deposit it.",
      rank: :high_court,
      starts: on(2021, 7, 26),
    }),
    :enter(Ruling {
      citation: "Circular 88/2022",
      holding: "A tax invoice and a bank record are enough to show that a purchase was real.",
      rank: :circular,
      starts: on(2022, 12, 5),
    }),
    :publish(Wording {
      title: "Keep your credit when a supplier defaults",
      topic: :input_credit,
      advice: "You needn't reverse your credit just because a supplier didn't pay the government.\n\nKeep the invoice and pay through the bank, so that you can show that the purchase was real.",
      rests_on: ["Lakshmi Traders v. State Tax Officer", "Circular 88/2022"],
    }),
    :publish(Wording {
      title: "What to keep for every purchase",
      topic: :invoices,
      advice: "File the tax invoice with the bank entry that paid it. Cash is much harder to prove.",
      rests_on: ["Circular 88/2022"],
    }),
    :enter(Ruling {
      citation: "State v. Lakshmi Traders",
      holding: "From now on, credit is allowed only once the supplier has deposited the tax.",
      rank: :supreme_court,
      starts: today.plus_days(45) else panic("the calendar doesn't end that soon"),
      sets_aside: ["Lakshmi Traders v. State Tax Officer"],
    }),
  ]
}

// Two notes that nothing has disturbed.
fn paperwork() -> List<Step> {
  [
    :enter(Ruling {
      citation: "Gupta Hardware v. Assistant Commissioner",
      holding: "A slip in the vehicle number on an e-way bill is no ground for detaining the goods.",
      rank: :tribunal,
      starts: on(2019, 11, 14),
    }),
    :publish(Wording {
      title: "A typing slip on an e-way bill",
      topic: :invoices,
      advice: "If one or two characters of the vehicle number are wrong and the invoice is in order, ask for the goods to be released. Don't pay a penalty on the spot.",
      rests_on: ["Gupta Hardware v. Assistant Commissioner"],
    }),
    :enter(Ruling {
      citation: "In re Noor General Stores",
      holding: "Interest on a shop's bank deposit doesn't count towards the composition limit.",
      rank: :appellate_advance,
      starts: on(2023, 6, 1),
    }),
    :publish(Wording {
      title: "Bank interest and the composition limit",
      topic: :registration,
      advice: "Leave out the interest on your deposits when you add up your turnover for the composition scheme.",
      rests_on: ["In re Noor General Stores"],
    }),
  ]
}

fn on(year: Int, month: Int, day: Int) -> Date {
  Date.of(year, month, day) else panic("not a date")
}
