// One sale of one home, and the three people who work on it.
import json { Json }
import sql { Row }
import ./storable { StorableDate, StorableText }

pub type Address = StorableText
  where not it.is_blank() and it.char_count() <= 300, "must have 1 to 300 characters"

pub data Deal {
  address: Address,
  closing_on: StorableDate,
  buyer_agent_id: Int,
  seller_agent_id: Int,
  coordinator_id: Int,
} where buyer_agent_id != seller_agent_id, "one agent can't act for both sides"

pub Deal is Json { is_saved = true }
pub Deal is Row

// One change to a deal's details.
pub data Revision { revised_by: Int, revised_at: Moment, before: Deal, after: Deal }

pub type Side = buyer | seller
pub Side is Json
pub Side is Row

pub spec fn Side.other(self) -> Side {
  if self is :buyer { :seller } else { :buyer }
}

// Returns the side that this account signs for, if it's one of the agents.
pub fn Deal.side_of(self, account_id: Int) -> Side? {
  if account_id == @buyer_agent_id { return :buyer }
  if account_id == @seller_agent_id { return :seller }
  none
}

pub fn Deal.agent_for(self, side: Side) -> Int {
  match side {
    :buyer => @buyer_agent_id
    :seller => @seller_agent_id
  }
}
