stet 55 sha384:26ddffcae810c9e652173bd82c143449b901fbec22662ef3d37be99e9c436ea6b13803723d2f2c6d0cbd96cded67af8a

// All that this program may access. If its code needs more, stet check says what to add.
limits src/main.stet
  may connect to $STORE_A_URL with STORE_A_TOKEN, $STORE_B_URL with STORE_B_TOKEN
  may edit $--dir, .
  // main only sets up the connection pool. Every call is made by storefront.
  only src/storefront, src/main may use network
  only src/storefront may use web.Client.get_json, web.Client.send
  only src/folder may use files
