// The files, headings and rows that tests share.

pub const example: [u8] = embed "../examples/returns.csv"

pub const plain_header = "name,amount,condition,shelf_full,declines"
pub const credit_header = "{plain_header},gift,takes_credit,credit_limit"
pub const cancel_header = "{plain_header},cancel_after"
pub const full_header = "{credit_header},cancel_after"

pub const lamp = "lamp,25.00,fit,false,0"

pub const mixed_rows: [Str] = [
  lamp,
  "teapot,18.50,damaged,true,0",
  "sofa,640.00,fit,true,0",
  "chair,75.25,fit,true,2",
  "desk,120.00,fit,true,3",
]
