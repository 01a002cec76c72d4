import { Flags } from "./flags";

export function show(cart: Cart) {
  const on = flags.isEnabled(Flags.CHECKOUT);
  if (!on) {
    showOldCheckout(cart);
  }
  if (flags.isEnabled(Flags.WRAP)) offerWrapping(cart);
}
