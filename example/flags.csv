flag,development,staging,production
new-checkout,on,on,100%
legacy-tax,off,off,off
express-pay,on,on,25%
holiday-banner,off,off,0%
