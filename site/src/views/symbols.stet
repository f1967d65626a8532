// The icons for concerns and statuses. Each is always drawn beside its words.
import icons { Drawing, Icon }
import ../rules/concerns { Concern }
import ../rules/review { Status }

table concern_drawing(concern: Concern) -> Drawing {
  :milk                  => icons.milk
  :egg                   => icons.egg
  :fish                  => icons.fish
  :shellfish             => icons.shrimp
  :peanuts or :tree_nuts => icons.nut
  :wheat or :gluten      => icons.wheat
  :soy                   => icons.bean
  :sesame                => icons.grip
  :mustard or :lupin     => icons.flower
  :celery                => icons.leafy_green
  :sulfites              => icons.flask_conical
  :unknown               => icons.circle_question_mark
  :meat                  => icons.drumstick
  :pork                  => icons.ham
  :honey                 => icons.hexagon
  :alcohol               => icons.wine
}

table status_drawing(status: Status) -> Drawing {
  :wrong                => icons.triangle_alert
  :no_card              => icons.square_dashed
  :off_station          => icons.signpost
  :unconfirmed          => icons.link
  :unconfirmed_words    => icons.circle_question_mark
  :to_print or :printed => icons.printer
  :pulled               => icons.ban
  :right                => icons.circle_check
}

pub view ConcernIcon(concern: Concern) { <Icon name={concern_drawing(concern)}/> }
pub view StatusIcon(status: Status) { <Icon name={status_drawing(status)}/> }
