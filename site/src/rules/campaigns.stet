// What each customer sends.
import ./cast { Sender }

// Receipts trickle out all day. The others go out once a day, over several hours: a newsletter from
// the start of the week, and a promotion from the day that it's launched.
pub type Kind = receipts | newsletter | promotion

pub table Campaign | sender: Sender | title: Str           | kind: Kind  | per_day: Int {
  order_receipts   | :pennywhistle  | "Order receipts"     | :receipts   | 1400
  daily_deals      | :pennywhistle  | "Daily deals"        | :newsletter | 4200
  flash_sale       | :pennywhistle  | "Flash sale"         | :promotion  | 1800
  mystery_box      | :pennywhistle  | "Mystery box"        | :promotion  | 1500
  shipping_notices | :larkspur      | "Shipping notices"   | :receipts   | 700
  staff_picks      | :larkspur      | "Staff picks"        | :newsletter | 800
  book_club        | :larkspur      | "Join the book club" | :promotion  | 1800
  signed_editions  | :larkspur      | "Signed editions"    | :promotion  | 1500
  boarding_passes  | :okapi         | "Boarding passes"    | :receipts   | 900
  fare_watch       | :okapi         | "Fare watch"         | :newsletter | 700
  winter_sun       | :okapi         | "Winter sun"         | :promotion  | 1800
  city_breaks      | :okapi         | "City breaks"        | :promotion  | 1500
  class_reminders  | :fernway       | "Class reminders"    | :receipts   | 1100
  daily_workout    | :fernway       | "Workout of the day" | :newsletter | 1200
  free_month       | :fernway       | "First month free"   | :promotion  | 1500
  bring_a_friend   | :fernway       | "Bring a friend"     | :promotion  | 1200
  tickets          | :marlow        | "Your tickets"       | :receipts   | 800
  on_tonight       | :marlow        | "On tonight"         | :newsletter | 1300
  season_pass      | :marlow        | "Season pass"        | :promotion  | 1500
  gala_night       | :marlow        | "Gala night"         | :promotion  | 1200
  delivery_slots   | :brightloom    | "Delivery slots"     | :receipts   | 900
  room_ideas       | :brightloom    | "Room ideas"         | :newsletter | 1300
  sofa_clearance   | :brightloom    | "Sofa clearance"     | :promotion  | 1500
  spring_catalog   | :brightloom    | "Spring catalog"     | :promotion  | 1200
  table_bookings   | :saffron       | "Table bookings"     | :receipts   | 1000
  daily_recipe     | :saffron       | "Recipe of the day"  | :newsletter | 1100
  meal_kits        | :saffron       | "Meal kit trial"     | :promotion  | 1500
  gift_cards       | :saffron       | "Gift cards"         | :promotion  | 1200
  vet_reminders    | :juniper       | "Vet reminders"      | :receipts   | 400
  daily_wag        | :juniper       | "The Daily Wag"      | :newsletter | 500
}

// Each of a customer's two streams has its own address.
pub table Stream | label: Str {
  receipts       | "receipts"
  bulk           | "bulk mail"
}

pub fn Campaign.stream(self) -> Stream {
  if @kind == :receipts { :receipts } else { :bulk }
}

pub fn of_sender(sender: Sender) -> List<Campaign> {
  claim every campaign: Campaign { result.has(campaign) == (campaign.sender == sender) }

  Campaign.all.filter(campaign => campaign.sender == sender)
}

expect of_sender(:juniper) == [:vet_reminders, :daily_wag]
expect Sender.all.all(sender => of_sender(sender).count(each => each.stream() == :receipts) == 1)
