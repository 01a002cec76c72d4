function checkout(cart, user) {
  if (flags.isEnabled("legacy-tax") && cart.total > 0) {
    addLegacyTax(cart);
  }
  if (flags.isEnabled("express-pay", user)) {
    if (cart.isSaved && flags.isEnabled("express-pay", user)) {
      offerOneClick();
    }
    showExpressButton();
  }
  if (flags.isEnabled("gift-warp")) {
    offerGiftWrap();
  }
  if (flags.isEnabled("new-checkout")) {
    return renderCheckout(cart);
  }
  warnAboutOldCheckout();
  return renderOldCheckout(cart);
}
