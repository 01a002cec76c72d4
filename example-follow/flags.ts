export enum Flags {
  CHECKOUT = "new-checkout",
  WRAP = "gift-warp",
}
